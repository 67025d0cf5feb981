test "a name that doesn't fit loses its middle" {
  expect shortened("Sala Tradicional 1", 18) == "Sala Tradicional 1"
  expect shortened("Sala Tradicional 1", 14) == "Sala Tr…onal 1"
  expect shortened("Sala Tradicional 1", 6) == "S…al 1"
  expect shortened("千と千尋の神隠し", 11) == "千…の神隠し"
}

test "a shortened name never takes more columns than it has" (name: Text) {
  columns = each(-1, 0, 1, 2, 5, 11, 14)
  expect tui.display_width(shortened(name, columns)) <= max(columns, 0)
}
