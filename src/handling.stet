// Whether the bike can make a move with a given load.
import ./city { Gauge, Terrain }
import ./grid { Direction, Turn, right_of }
import ./pile { Pile, rack }

// A load that leans more than this is lopsided.
pub const max_steady_lean = 6

// A load that leans more than this can't be ridden at all.
pub const max_lean = 24

// Walls and overhead wires limit even an open road.
pub const open_road: Gauge = 9

pub type Obstacle = no_road | too_wide(gap: Gauge) | too_tall(headroom: Gauge)

pub type Balance = steady | leans_left | leans_right | toppling

pub type Verdict = clear | blocked(Obstacle) | tips

// This looks at every item for itself, and doesn't rely on the pile's own measurements.
pub spec fn fits(load: Pile, terrain: Terrain) -> Bool {
  match terrain {
    :building | :canal => false
    :avenue | :lane | :bridge(_) => passes_through(load, 9, 9)
    :alley(gap) => passes_through(load, gap, 9)
    :arch(headroom) => passes_through(load, 9, headroom)
  }
}

spec fn passes_through(load: Pile, width: Int, height: Int) -> Bool {
  rack.right - rack.left <= 2 * width and rack.top <= height and every item in load.items {
    item.outline.top <= height
      and item.outline.right - rack.left <= 2 * width
      and rack.right - item.outline.left <= 2 * width
      and every other in load.items { item.outline.right - other.outline.left <= 2 * width }
  }
}

// This goes by the compass and by each item's weight, and doesn't use `turn_to`, `lean` or `judge`.
pub spec fn overturns(load: Pile, here: Terrain, heading: Direction, move: Direction) -> Bool {
  lean = pile.moment(load.items)
  turns_right = move == right_of(heading)
  turns_left = heading == right_of(move)
  is_tight = here is not :avenue | :bridge(true)
  lean.abs() > 24 or (is_tight and ((lean < -6 and turns_right) or (lean > 6 and turns_left)))
}

// What keeps this load out of a square, if anything does.
pub fn obstacle(load: Pile, terrain: Terrain) -> Obstacle? {
  claim (result is none) == fits(load, terrain)

  (gap, headroom) = match terrain {
    :building | :canal => return :no_road
    :avenue | :lane | :bridge(_) => (open_road, open_road)
    :alley(width) => (width, open_road)
    :arch(height) => (open_road, height)
  }

  if load.width() > gap { return :too_wide(gap) }
  if load.height() > headroom { return :too_tall(headroom) }
  none
}

pub fn balance(lean: Int) -> Balance {
  if lean < -max_lean or lean > max_lean { return :toppling }
  if lean < -max_steady_lean { return :leans_left }
  if lean > max_steady_lean { :leans_right } else { :steady }
}

// An avenue has room to swing wide, and every other corner is tight. To turn back, the rider walks
// the bike around whichever way suits the load.
table would_tip(balance: Balance, turn: Turn, has_room: Bool) -> Bool {
  :toppling    | _      | _    => true
  _            | _      | true => false
  :leans_left  | :right | _    => true
  :leans_right | :left  | _    => true
  _            | _      | _    => false
}

// The turn is made `here`, before the bike enters the square `ahead`.
pub fn judge(load: Pile, here: Terrain, turn: Turn, ahead: Terrain) -> Verdict {
  // **Fit.** A passage admits the bike exactly when its whole load fits.
  claim (result is :blocked(_)) == not fits(load, ahead)

  if obstacle(load, ahead) is some(found) { return :blocked(found) }
  if would_tip(balance(load.lean()), turn, here.has_room_to_turn()) { :tips } else { :clear }
}

// **Corners.** A lopsided load turns tightly toward its heavy side, and only that way.
pub proof fn lopsided_loads_turn_one_way(load: Pile, here: Terrain, ahead: Terrain) {
  require fits(load, ahead), here is not :avenue | :bridge(true), 6 < load.lean().abs() <= 24

  claim judge(load, here, :left, ahead) == if load.lean() < 0 { :clear } else { :tips }
  claim judge(load, here, :right, ahead) == if load.lean() > 0 { :clear } else { :tips }
}

// A rider who can stay upright can always go straight on or turn back, and a steady one can go
// anywhere that the load fits.
pub proof fn only_corners_tip(load: Pile, here: Terrain, turn: Turn, ahead: Terrain) {
  require fits(load, ahead), load.lean().abs() <= 24

  claim if load.lean().abs() <= 6 or turn is :straight | :back or here is :avenue | :bridge(true) {
    judge(load, here, turn, ahead) == :clear
  }
}
