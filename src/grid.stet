// Squares and compass directions.

// x grows to the east, and y to the south.
pub data Spot { x: Int, y: Int }

pub table Direction | dx: Int | dy: Int {
  north             | 0       | -1
  east              | 1       | 0
  south             | 0       | 1
  west              | -1      | 0
}

pub fn Spot.next(self, direction: Direction) -> Spot {
  Spot { x: @x + direction.dx, y: @y + direction.dy }
}

expect Spot { x: 3, y: 3 }.next(:north) == Spot { x: 3, y: 2 }
