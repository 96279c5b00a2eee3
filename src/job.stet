// What people want moved, and where.
import ./grid { Spot }
import ./schedule

// Widths and heights are in the units of the signs on alleys and arches. The board has no room for
// a title, and shows the case's name, so that's six letters at most.
pub table Cargo | title: Str | width: Int | height: Int | weight: Int | is_fragile: Bool
    | base_fare: Int {
  eggs   | "eggs"        | 2 | 1 | 1 | true  | 4
  cake   | "cake"        | 2 | 2 | 1 | true  | 6
  hens   | "hens"        | 2 | 2 | 2 | false | 5
  rice   | "rice"        | 2 | 1 | 4 | false | 4
  gas    | "gas bottle"  | 1 | 2 | 3 | false | 4
  palm   | "potted palm" | 1 | 3 | 2 | false | 6
  ladder | "ladder"      | 1 | 4 | 1 | false | 7
  mirror | "mirror"      | 1 | 3 | 1 | true  | 8
  goat   | "goat"        | 3 | 2 | 3 | false | 9
  telly  | "television"  | 3 | 2 | 2 | true  | 10
  granny | "granny"      | 2 | 3 | 4 | false | 10
  carpet | "carpet"      | 5 | 1 | 3 | false | 10
  fridge | "fridge"      | 2 | 4 | 7 | false | 15
  sofa   | "sofa"        | 6 | 2 | 8 | false | 28
}

claim every cargo: Cargo {
  cargo.is_fragile == (cargo is :eggs | :cake | :mirror | :telly)
}

// The letter that a job goes by. No two jobs that are open at once have the same one.
pub type Tag = a | b | c | d | e | f

pub fn Tag.letter(self) -> Text { @name.upper_ascii() }

// In minutes since midnight. A deadline includes its own minute, so it's within working hours.
pub type Deadline = Int where it <= schedule.last_minute

// `fare` is in dollars.
pub data Job { tag: Tag, cargo: Cargo, from: Spot, to: Spot, fare: Size, due: Deadline }

pub fn Job.is_late_at(self, time: Int) -> Bool { time > @due }

// A late delivery pays half, rounded down.
pub fn Job.fare_at(self, time: Int) -> Size {
  if @is_late_at(time) { @fare / 2 } else { @fare }
}
