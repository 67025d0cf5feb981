// The state of the interface, and what the manager can do to it. Nothing here uses a port.
import ./calendar { Day, Thursday, days_per_week }

pub type App { pub readonly first_date: Thursday, pub readonly day: Day = 0 }

pub fn App.new(first_date: Thursday) -> App { App { first_date } }

// Goes forward or back by a day, and round from one end of the week to the other.
pub fn App.turn_day(edit self, step: Int) { @day = (@day + step).floor_mod(days_per_week) }
