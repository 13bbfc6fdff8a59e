// Time within one summer.

pub const turns_per_day = 3
pub const summer_days = 90
pub const summer_turns = summer_days * turns_per_day

// Turns since the bears woke. Snow falls at `summer_turns`.
pub type Turn = Int where 0 <= it <= summer_turns
pub type Day = Int where 1 <= it <= summer_days

// The snow falls on the evening of the last day.
pub fn day_of(turn: Turn) -> Day {
  claim if turn == 270 { result == 90 } else { 3 * (result - 1) <= turn < 3 * result }

  min(turn / turns_per_day + 1, summer_days)
}

pub fn start_of(day: Day) -> Turn { (day - 1) * turns_per_day }

expect [start_of(1), start_of(2), start_of(90)] == [0, 3, 267]
expect [day_of(0), day_of(2), day_of(3), day_of(269), day_of(270)] == [1, 1, 2, 90, 90]
