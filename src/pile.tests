import ./helpers/sketch { pile_of }

// Returns the width, the height and the lean.
fn measures(straps: [(Cargo, Side)]) -> (Int, Int, Int) {
  load = pile_of(straps)
  (load.width(), load.height(), load.lean())
}

test measures {
  []                                => (2, 2, 0)
  [(:eggs, :top)]                   => (2, 3, 0)
  [(:sofa, :top)]                   => (6, 4, 0)
  [(:hens, :left)]                  => (4, 3, -8)
  [(:hens, :right)]                 => (4, 3, 8)
  [(:hens, :left), (:hens, :right)] => (6, 3, 0)
  [(:eggs, :left), (:eggs, :left)]  => (6, 2, -12)
  [(:fridge, :top), (:gas, :top)]   => (2, 8, 0)
  [(:eggs, :left), (:goat, :top)]   => (5, 4, -4)
}

test "an item at the side hangs from the overhang of a wide one" {
  load = pile_of([(:sofa, :top), (:gas, :right)])
  expect load.items[1].outline == Outline { left: 6, right: 8, bottom: 2, top: 4 }
}

test "a wide item on top has to clear a tall one at the side, and a narrow one doesn't" {
  expect pile_of([(:ladder, :left), (:carpet, :top)]).height() == 6
  expect pile_of([(:ladder, :left), (:eggs, :top)]).items[1].outline.bottom == 2
}

test "a mirrored pile is the same size, and leans the other way" (straps: List<(Cargo, Side)>) {
  (width, height, lean) = measures(straps)
  mirrored = straps.map(((cargo, side)) => (cargo, Side.all[2 - Int(side)]))
  expect measures(mirrored) == (width, height, -lean)
}

// The letters of the items that have to come off before the one at `index`.
fn in_the_way(straps: [(Cargo, Side)], index: Size) -> Text {
  pile_of(straps).burying(index).map(item => item.job.tag.letter()).join("")
}

test "a stack has to be taken down from the top" {
  stack = [(Cargo.rice, Side.top), (:hens, :top), (:eggs, :top)]
  expect [0, 1, 2].map(index => in_the_way(stack, index)) == ["CB", "C", ""]
}

test "an item that hangs from the rack neither buries the top nor is buried by it" {
  straps = [(Cargo.rice, Side.top), (:hens, :left), (:eggs, :top)]
  expect in_the_way(straps, 0) == "C" and in_the_way(straps, 1) == ""
}

test "an item at the side is buried by one that hangs from it" {
  expect in_the_way([(:gas, :right), (:gas, :left), (:palm, :right)], 0) == "C"
}

test "a sofa buries all that it lies across, along with what hangs from the sofa" {
  straps = [(Cargo.gas, Side.left), (:gas, :right), (:sofa, :top), (:eggs, :left)]
  expect in_the_way(straps, each(0, 1)) == "DC"
}

test "an overhang doesn't bury what it doesn't touch" {
  expect in_the_way([(:eggs, :left), (:hens, :top), (:sofa, :top)], 0) == ""
}

test "unloading leaves the other items where they were" {
  var load = pile_of([(:rice, :top), (:hens, :left), (:eggs, :top)])
  before = load.items
  expect load.unload(0) == [before[2]] and load.items == [before[1]]
  expect load.unload(0).is_empty() and load.items.is_empty()
}

type Straps = List<(Cargo, Side)> where 1 <= it.size <= 6

fn cells(item: Item) -> List<(Int, Int)> {
  var covered = List<(Int, Int)>()
  for x in item.outline.left..item.outline.right {
    for y in item.outline.bottom..item.outline.top { covered.push((x, y)) }
  }

  covered
}

// This judges by the cells that each item covers, and not by `rests_on` as the claims do.
test "whatever lies on an item, as the picture shows it, has to come off first" (straps: Straps) {
  load = pile_of(straps)
  for index, lower in load.items {
    (lifted, below) = (load.burying(index), cells(lower))
    for upper in load.items.filter(other => other != lower) {
      if cells(upper).any(((x, y)) => below.has((x, y - 1))) { expect lifted.has(upper) }
      if upper.outline.bottom < lower.outline.bottom { expect not lifted.has(upper) }
    }
  }
}
