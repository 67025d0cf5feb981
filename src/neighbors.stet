// The weeks just before and after the open one.
import ./week { Week }

// A week that has no file is empty.
pub data Neighbors { last_week: Week = Week.new(), next_week: Week = Week.new() }

// Which neighbor is meant, and how many weeks after the open one it begins.
pub table Side | offset: Int {
  last_week    | -1
  next_week    | 1
}

pub spec fn Neighbors.on(self, side: Side) -> Week {
  if side == :last_week { @last_week } else { @next_week }
}
