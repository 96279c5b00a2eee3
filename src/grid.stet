// Squares and compass directions.

// x grows to the east, and y to the south.
pub data Spot { x: Int, y: Int }

pub table Direction | dx: Int | dy: Int {
  north             | 0       | -1
  east              | 1       | 0
  south             | 0       | 1
  west              | -1      | 0
}

pub type Turn = straight | right | back | left

// Both types list their cases clockwise.
pub fn Direction.turn_to(self, toward: Direction) -> Turn {
  // With y growing south, this cross product is positive for a right turn.
  spec cross = @dx * toward.dy - @dy * toward.dx
  claim (result is :right) == (cross > 0) and (result is :left) == (cross < 0)
  claim (result is :straight) == (self == toward)

  Turn.all[(Int(toward) - Int(self)).floor_mod(4)]
}

pub spec fn right_of(heading: Direction) -> Direction {
  match heading {
    :north => :east
    :east => :south
    :south => :west
    :west => :north
  }
}

// How many squares apart two spots would be if there were no buildings.
pub fn Spot.blocks_to(self, other: Spot) -> Int { (@x - other.x).abs() + (@y - other.y).abs() }

pub fn Spot.next(self, direction: Direction) -> Spot {
  Spot { x: @x + direction.dx, y: @y + direction.dy }
}

// Where a move in that direction came from.
pub fn Spot.previous(self, direction: Direction) -> Spot {
  Spot { x: @x - direction.dx, y: @y - direction.dy }
}

expect Spot { x: 3, y: 3 }.next(:north) == Spot { x: 3, y: 2 }
expect Direction.south.turn_to(:east) == :left and Direction.west.turn_to(:north) == :right
