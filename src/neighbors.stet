// The weeks just before and after the open one.
import ./week { Week }

// A week that has no file is empty.
pub data Neighbors { before: Week = Week.new(), after: Week = Week.new() }

// Which week a neighbor is, counting from this one.
pub type Side = Int where it == -1 or it == 1
