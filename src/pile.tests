import ./sketch { pile_of }

// Returns the width, the height and the lean.
fn measures(straps: [(Cargo, Side)]) -> (Int, Int, Int) {
  load = pile_of(straps)
  (load.width(), load.height(), load.lean())
}

test measures {
  []                                => (2, 2, 0)
  [(:eggs, :top)]                   => (2, 3, 0)
  [(:sofa, :top)]                   => (6, 4, 0)
  [(:hens, :left)]                  => (4, 3, -8)
  [(:hens, :right)]                 => (4, 3, 8)
  [(:hens, :left), (:hens, :right)] => (6, 3, 0)
  [(:eggs, :left), (:eggs, :left)]  => (6, 2, -12)
  [(:fridge, :top), (:gas, :top)]   => (2, 8, 0)
  [(:eggs, :left), (:goat, :top)]   => (5, 4, -4)
}

test "an item at the side hangs from the overhang of a wide one" {
  load = pile_of([(:sofa, :top), (:gas, :right)])
  expect load.items[1].outline == Outline { left: 6, right: 8, bottom: 2, top: 4 }
}

test "a wide item on top has to clear a tall one at the side, and a narrow one doesn't" {
  expect pile_of([(:ladder, :left), (:carpet, :top)]).height() == 6
  expect pile_of([(:ladder, :left), (:eggs, :top)]).items[1].outline.bottom == 2
}

test "a mirrored pile is the same size, and leans the other way" (straps: List<(Cargo, Side)>) {
  (width, height, lean) = measures(straps)
  mirrored = straps.map(((cargo, side)) => (cargo, Side.all[2 - Int(side)]))
  expect measures(mirrored) == (width, height, -lean)
}
