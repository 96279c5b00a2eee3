// The working day, and how long things take. Every number here is in minutes.
import ./city { Terrain }
import ./grid { Turn }

pub const opening = 8 * 60
pub const closing = 18 * 60

// The last time at which a delivery can begin.
pub const last_minute = closing - 1

pub const per_square = 2

// Walking the bike around adds this to the move.
pub const turning_back = 4

// The queue adds this to a move onto a bridge.
pub const per_bridge = 8

pub const per_item_lifted = 10

// Picking the bike up after a spill takes this long, and each item has to be lifted too.
pub const righting_the_bike = 20

pub fn for_move(turn: Turn, ahead: Terrain) -> Int {
  turning = if turn is :back { turning_back } else { 0 }
  queuing = if ahead is :bridge(_) { per_bridge } else { 0 }
  per_square + turning + queuing
}

pub fn time_text(minute: Int) -> Text { "{(minute / 60).zero_pad(2)}:{(minute % 60).zero_pad(2)}" }

expect time_text(opening + 6) == "08:06"
