// The load on the bike, as seen from behind: where each item sits, and what that adds up to.
import ./job { Cargo, Job }

pub type Side = left | top | right

// `left` and `right` are measured from the middle of the bike in half units, so that an item of any
// width can be centered. `bottom` and `top` are in whole units above the road.
pub data Outline { left: Int, right: Int, bottom: Int, top: Int }
  where left < right and bottom < top

fn Outline.spans_any_of(self, left: Int, right: Int) -> Bool { @left < right and left < @right }

pub const rack = Outline { left: -2, right: 2, bottom: 1, top: 2 }

pub data Item { job: Job, side: Side, outline: Outline }

// The items are in the order that they were strapped on, and none moves until it's taken off.
pub type Pile { pub readonly items: List<Item> }
  // No item is inside or underneath one that was there before it.
  claim every later in 0..@items.size {
    every earlier in 0..later {
      is_beside_or_above(@items[later].outline, @items[earlier].outline)
    }
  }

spec fn is_beside_or_above(one: Outline, other: Outline) -> Bool {
  one.right <= other.left or one.left >= other.right or one.bottom >= other.top
}

pub fn Pile.new() -> Pile { Pile { items: [] } }

pub fn Pile.jobs(self) -> List<Job> { @items.map(item => item.job) }

// The smallest outline around the rack and everything on it.
pub fn Pile.bounds(self) -> Outline {
  claim result.left == rack.left or @items.any(item => item.outline.left == result.left)
  claim result.right == rack.right or @items.any(item => item.outline.right == result.right)
  claim result.top == rack.top or @items.any(item => item.outline.top == result.top)
  claim result.left <= rack.left and result.right >= rack.right and result.top >= rack.top
  claim every item in @items {
    result.left <= item.outline.left
      and item.outline.right <= result.right
      and item.outline.top <= result.top
  }

  var left = rack.left, right = rack.right, top = rack.top
  for item in @items {
    left = min(left, item.outline.left)
    right = max(right, item.outline.right)
    top = max(top, item.outline.top)
  }

  Outline { left, right, bottom: rack.bottom, top }
}

// In whole units, rounded up.
pub fn Pile.width(self) -> Int {
  bounds = @bounds()
  (bounds.right - bounds.left).ceil_div(2)
}

pub fn Pile.height(self) -> Int { @bounds().top }

// Each item's weight times the distance to its middle, in half units. It's negative to the left.
pub fn Pile.lean(self) -> Int {
  @items.sum(item => item.job.cargo.weight * (item.outline.left + item.outline.right) / 2)
}

pub fn Pile.strap(edit self, job: Job, side: Side) {
  claim @items.size == old @items.size + 1 and @items[..@items.size - 1] == old @items
  claim @items[@items.size - 1].job == job

  @items.push(Item { job, side, outline: @place_for(job.cargo, side) })
}

// At a side, an item hangs level with whatever sticks out furthest there. On top, it's lowered over
// the middle of the bike until it meets something.
fn Pile.place_for(self, cargo: Cargo, side: Side) -> Outline {
  span = 2 * cargo.width
  (left, bottom) = match side {
    :left => {
      anchor = @furthest_left()
      (anchor.left - span, anchor.bottom)
    }
    :right => {
      anchor = @furthest_right()
      (anchor.right, anchor.bottom)
    }
    :top => (-cargo.width, @highest_between(-cargo.width, cargo.width))
  }

  Outline { left, right: left + span, bottom, top: bottom + cargo.height }
}

fn Pile.furthest_left(self) -> Outline {
  claim result.left <= rack.left and @items.all(item => result.left <= item.outline.left)

  var furthest = rack
  for item in @items {
    if item.outline.left < furthest.left { furthest = item.outline }
  }

  furthest
}

fn Pile.furthest_right(self) -> Outline {
  claim result.right >= rack.right and @items.all(item => result.right >= item.outline.right)

  var furthest = rack
  for item in @items {
    if item.outline.right > furthest.right { furthest = item.outline }
  }

  furthest
}

fn Pile.highest_between(self, left: Int, right: Int) -> Int {
  claim result >= rack.top
  claim every item in @items {
    if item.outline.spans_any_of(left, right) { item.outline.top <= result }
  }

  var highest = rack.top
  for item in @items {
    if item.outline.spans_any_of(left, right) { highest = max(highest, item.outline.top) }
  }

  highest
}
