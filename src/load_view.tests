import ./helpers/sketch { pile_of }
import ./pile { Side }

test "each picture is exactly the size of its cargo" {
  cargo = each(Cargo.all)
  lines = picture(cargo).lines()
  expect lines.size == cargo.height and picture(cargo).count("@") == 1
  expect lines.all(line => tui.display_width(line) == 2 * cargo.width)
}

test "the picture shows where each item sits, and what that does to the bike" {
  lines = draw(pile_of([(:sofa, :top), (:gas, :right), (:eggs, :top)]))
    .text()
    .lines()
    .map(line => copy line.trim_end())
  expect lines[4..].join("\n") == """
    5           Cooo
    4       ╭┐ · A· · ┌╮╓╖
    3       ╰┴───┴┴───┴╯B║
    2           ╒••╕
    1           ╰▐▌╯
    ▔▔▔▔▔▔▔▔▔▔▔▔▔▔▔▔▔▔▔▔▔▔▔▔▔▔▔▔
    ↔7  ∩5  Lean: 21 right
     ─────────────┼──────────█──
    Tight turns: right only
    """
}

test "a load that's all on one side is still shown whole" {
  expect draw(pile_of([(:carpet, :left), (:eggs, :left)])).text().contains("2 Booo(A%=%=%=%)╒••╕")
}

test "a sofa that's propped up by something tall is shown strapped to the rack" {
  expect draw(pile_of([(:mirror, :left), (:sofa, :top)])).text().contains("// ┊┊")
}

test "a lopsided load is said to turn toward its heavy side" {
  side = each(Side.left, :right)
  expect draw(pile_of([(:hens, side)])).text().contains("Tight turns: {side.name} only")
}
