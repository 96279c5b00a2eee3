import ./helpers/sketch { pile_of }
import ./job { Cargo }
import ./pile { Side }

fn entering(straps: [(Cargo, Side)], ahead: Terrain) -> Verdict {
  judge(pile_of(straps), :lane, :straight, ahead)
}

test entering {
  [], :building                               => :blocked(:no_road)
  [], :canal                                  => :blocked(:no_road)
  [(:sofa, :top)], :alley(6)                  => :clear
  [(:sofa, :top)], :alley(5)                  => :blocked(:too_wide(5))
  [(:sofa, :top)], :arch(4)                   => :clear
  [(:sofa, :top)], :arch(3)                   => :blocked(:too_tall(3))
  [(:eggs, :left), (:goat, :top)], :alley(4)  => :blocked(:too_wide(4))
  [(:fridge, :top), (:ladder, :top)], :avenue => :blocked(:too_tall(9))
}

test balance {
  0   => :steady
  -6  => :steady
  6   => :steady
  -7  => :leans_left
  7   => :leans_right
  -24 => :leans_left
  24  => :leans_right
  -25 => :toppling
  25  => :toppling
}

test "hens on the left can't turn right in a lane, but can on an avenue" {
  hens = pile_of([(:hens, :left)])
  expect judge(hens, :lane, :left, :lane) == :clear
  expect judge(hens, :lane, :right, :avenue) == :tips
  expect judge(hens, :avenue, :right, :lane) == :clear
}

test "a bridge takes the same loads and turns as the road that it carries" (
  straps: [(Cargo, Side); 3],
  turn: Turn,
) {
  load = pile_of(straps)
  (bridge, road) = each((Terrain.bridge(false), Terrain.lane), (:bridge(true), :avenue))
  expect judge(load, :lane, turn, bridge) == judge(load, :lane, turn, road)
  expect judge(load, bridge, turn, :lane) == judge(load, road, turn, :lane)
}

test "a fridge at the side tips on any move, until something balances it" {
  turn = each(Turn.all)
  expect judge(pile_of([(:fridge, :left)]), :avenue, turn, :avenue) == :tips
  expect judge(pile_of([(:fridge, :left), (:fridge, :right)]), :lane, turn, :lane) == :clear
}

test "a move that's blocked doesn't tip" {
  expect judge(pile_of([(:fridge, :left)]), :lane, :right, :alley(3)) == :blocked(:too_wide(3))
}
