// The load on the bike, as seen from behind: where each item sits, and what that adds up to.
import ./job { Cargo, Job }

pub type Side = left | top | right

// `left` and `right` are measured from the middle of the bike in half units, so that an item of any
// width can be centered. `bottom` and `top` are in whole units above the road.
pub data Outline { left: Int, right: Int, bottom: Int, top: Int }
  where left < right and bottom < top

fn Outline.spans_any_of(self, left: Int, right: Int) -> Bool { @left < right and left < @right }

pub const rack = Outline { left: -2, right: 2, bottom: 1, top: 2 }

pub data Item { job: Job, side: Side, outline: Outline }

// An item on top rests on all that it touches below. One at a side rests on what it hangs from.
pub fn Item.rests_on(self, support: Outline) -> Bool {
  match @side {
    :top => @outline.bottom == support.top and @outline.spans_any_of(support.left, support.right)
    :left => @outline.bottom == support.bottom and @outline.right == support.left
    :right => @outline.bottom == support.bottom and @outline.left == support.right
  }
}

// The items are in the order that they were strapped on, and none moves until it's taken off.
pub type Pile { pub readonly items: List<Item> }
  // Each item is as big as its cargo.
  claim every item in @items {
    item.outline.right - item.outline.left == 2 * item.job.cargo.width
      and item.outline.top - item.outline.bottom == item.job.cargo.height
  }

  // No item is inside or underneath one that was there before it.
  claim every later in 0..@items.size {
    every earlier in 0..later {
      is_beside_or_above(@items[later].outline, @items[earlier].outline)
    }
  }
  claim every item in @items { is_beside_or_above(item.outline, rack) }

  // Nothing is ever left hanging in the air.
  claim every at in 0..@items.size {
    @items[at].rests_on(rack) or any below in 0..at { @items[at].rests_on(@items[below].outline) }
  }

  // Whatever lies directly on an item counts as resting on it.
  claim every upper in @items {
    every lower in @items {
      if lies_on(upper.outline, lower.outline) { upper.rests_on(lower.outline) }
    }
  }

  // No two items hold each other up.
  claim every upper in 0..@items.size {
    every lower in 0..@items.size {
      if @items[upper].rests_on(@items[lower].outline) { lower < upper }
    }
  }

  // **Digging.** No method takes an item out from under another.
  claim every pub method { leaves_supports((old self).items, @items) }

spec fn lies_on(upper: Outline, lower: Outline) -> Bool {
  upper.bottom == lower.top and upper.left < lower.right and lower.left < upper.right
}

// Whether all that the items in `after` rested on in `before` is still there.
pub spec fn leaves_supports(before: [Item], after: [Item]) -> Bool {
  every support in before {
    after.has(support) or every item in after { not item.rests_on(support.outline) }
  }
}

// Whether each item that's gone is the one that was wanted, or rested on another that's gone. An
// item only rests on earlier ones, so that chain has to end at `wanted`.
pub spec fn clears_only_the_way(before: [Item], after: [Item], wanted: Item) -> Bool {
  every item in before {
    after.has(item)
      or item == wanted
      or any support in before { item.rests_on(support.outline) and not after.has(support) }
  }
}

spec fn is_beside_or_above(one: Outline, other: Outline) -> Bool {
  one.right <= other.left or one.left >= other.right or one.bottom >= other.top
}

pub fn Pile.new() -> Pile { Pile { items: [] } }

pub fn Pile.jobs(self) -> List<Job> { @items.map(item => item.job) }

// The smallest outline around the rack and everything on it.
pub fn Pile.bounds(self) -> Outline {
  claim result.left == rack.left or @items.any(item => item.outline.left == result.left)
  claim result.right == rack.right or @items.any(item => item.outline.right == result.right)
  claim result.top == rack.top or @items.any(item => item.outline.top == result.top)
  claim result.left <= rack.left and result.right >= rack.right and result.top >= rack.top
  claim every item in @items {
    result.left <= item.outline.left
      and item.outline.right <= result.right
      and item.outline.top <= result.top
  }

  var left = rack.left, right = rack.right, top = rack.top
  for item in @items {
    left = min(left, item.outline.left)
    right = max(right, item.outline.right)
    top = max(top, item.outline.top)
  }

  Outline { left, right, bottom: rack.bottom, top }
}

// In whole units, rounded up.
pub fn Pile.width(self) -> Int {
  bounds = @bounds()
  (bounds.right - bounds.left).ceil_div(2)
}

pub fn Pile.height(self) -> Int { @bounds().top }

// Each item's weight times the distance to its middle, in half units. It's negative to the left.
pub fn Pile.lean(self) -> Int {
  claim result == moment(@items)

  @items.sum(item => item.job.cargo.weight * (item.outline.left + item.outline.right) / 2)
}

// An item's middle is half its width from its left edge, and that's `width` in half units.
pub spec fn moment(items: [Item]) -> Int {
  items.sum(item => item.job.cargo.weight * (item.outline.left + item.job.cargo.width))
}

pub fn Pile.strap(edit self, job: Job, side: Side) {
  claim @items.size == old @items.size + 1 and @items[..@items.size - 1] == old @items
  claim @items.last() is some(item) and item.job == job and item.side == side

  // It goes against the pile's outer edge, or over the middle of the bike.
  claim @items.last() is some(item) and match side {
    :left => item.outline.right == (old self).bounds().left
    :right => item.outline.left == (old self).bounds().right
    :top => item.outline.left == -item.outline.right
  }

  // **Corners.** The load gets heavier on the side that was chosen, and never on the other.
  claim match side {
    :left => moment(@items) < moment(old @items)
    :right => moment(@items) > moment(old @items)
    :top => moment(@items) == moment(old @items)
  }

  @items.push(Item { job, side, outline: @place_for(job.cargo, side) })
}

// At a side, an item hangs level with whatever sticks out furthest there. On top, it's lowered over
// the middle of the bike until it meets something.
fn Pile.place_for(self, cargo: Cargo, side: Side) -> Outline {
  span = 2 * cargo.width
  (left, bottom) = match side {
    :left => {
      anchor = @furthest_left()
      (anchor.left - span, anchor.bottom)
    }
    :right => {
      anchor = @furthest_right()
      (anchor.right, anchor.bottom)
    }
    :top => (-cargo.width, @highest_between(-cargo.width, cargo.width))
  }

  Outline { left, right: left + span, bottom, top: bottom + cargo.height }
}

fn Pile.furthest_left(self) -> Outline {
  claim result == rack or @items.any(item => item.outline == result)
  claim result.left <= rack.left and @items.all(item => result.left <= item.outline.left)

  var furthest = rack
  for item in @items {
    if item.outline.left < furthest.left { furthest = item.outline }
  }

  furthest
}

fn Pile.furthest_right(self) -> Outline {
  claim result == rack or @items.any(item => item.outline == result)
  claim result.right >= rack.right and @items.all(item => result.right >= item.outline.right)

  var furthest = rack
  for item in @items {
    if item.outline.right > furthest.right { furthest = item.outline }
  }

  furthest
}

fn Pile.highest_between(self, left: Int, right: Int) -> Int {
  claim result >= rack.top
  claim result == rack.top or any item in @items {
    item.outline.spans_any_of(left, right) and item.outline.top == result
  }

  claim every item in @items {
    if item.outline.spans_any_of(left, right) { item.outline.top <= result }
  }

  var highest = rack.top
  for item in @items {
    if item.outline.spans_any_of(left, right) { highest = max(highest, item.outline.top) }
  }

  highest
}

pub spec fn copies(items: [Item], job: Job) -> Int { items.count(item => item.job == job) }

fn Pile.newest_resting_on(self, index: Size) -> Size? {
  require index < @items.size

  claim match result {
    some(above) => index < above < @items.size and @items[above].rests_on(@items[index].outline)
    none => every item in @items { not item.rests_on(@items[index].outline) }
  }

  @items.find_last_where(item => item.rests_on(@items[index].outline))
}

// The only way that anything leaves the pile.
fn Pile.take_off(edit self, index: Size) {
  // **Digging.** Nothing comes off while something rests on it.
  proved require index < @items.size
  proved require every item in @items { not item.rests_on(@items[index].outline) }

  claim @items == (old @items)[..index] + (old @items)[index + 1..]
  claim every item in old @items { @items.has(item) == (item != (old @items)[index]) }

  @items.remove(index)
}

// Takes off the item at `index`. Returns the others that had to come off first, in that order.
pub fn Pile.unload(edit self, index: Size) -> List<Item> {
  require index < @items.size

  spec wanted = (old @items)[index]

  // Only what's in the way is lifted.
  claim every item in result {
    item.rests_on(wanted.outline) or any other in result { item.rests_on(other.outline) }
  }

  claim clears_only_the_way(old @items, @items, wanted)

  // Nothing is lost or doubled.
  claim not @items.has(wanted) and every item in result { not @items.has(item) }
  claim every item in result { (old @items).has(item) }
  claim every item in old @items { @items.has(item) or result.has(item) or item == wanted }
  claim old @items.size == @items.size + result.size + 1
  claim every job: Job {
    copies(old @items, job) == copies(@items, job) + copies(result, job) + Int(job == wanted.job)
  }

  claim every item in @items { (old @items).has(item) }
  claim index <= @items.size and @items[..index] == (old @items)[..index]

  var lifted = List<Item>()
  while @newest_resting_on(index) is some(above) {
    invariant index < @items.size and @items[..index + 1] == (old @items)[..index + 1]
    invariant every job: Job {
      copies(old @items, job) == copies(@items, job) + copies(lifted, job)
    }

    invariant every each in @items { (old @items).has(each) }
    invariant every each in lifted { (old @items).has(each) and not @items.has(each) }
    invariant every each in old @items { @items.has(each) or lifted.has(each) }
    invariant leaves_supports(old @items, @items)
    invariant every each in lifted {
      each.rests_on(wanted.outline) or any other in lifted { each.rests_on(other.outline) }
    }

    item = @items[above]
    lifted.append(@unload(above))
    lifted.push(item)
  }

  @take_off(index)

  // Each lifted item rested on one that's gone too. Without this, the search is a long one.
  prove every item in lifted {
    any support in old @items { item.rests_on(support.outline) and not @items.has(support) }
  } by {
    cases item.rests_on(wanted.outline)
  }

  lifted
}

// Takes off the newest item, which nothing can be resting on.
pub fn Pile.take_newest(edit self) -> Item {
  require not @items.is_empty()

  claim old @items == @items + [result]

  newest = @items[@items.size - 1]
  @take_off(@items.size - 1)
  newest
}

// Returns what `unload` would have to lift, without lifting it.
pub fn Pile.burying(self, index: Size) -> List<Item> {
  var rest = copy self
  rest.unload(index)
}
