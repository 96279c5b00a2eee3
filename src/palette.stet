// The styles that the parts of the screen share. Whatever a color says is also said by a word or by
// reverse video, for terminals without color. The one exception is that a deadline is near.
import extra/tui { Style }
import ./job { Tag }

pub const plain = Style {}
pub const faint = Style { dim: true }
pub const strong = Style { bold: true }
pub const good = Style { color: :green }
pub const caution = Style { color: :yellow }
pub const bad = Style { color: :red, bold: true }
pub const alarm = Style { color: :red, bold: true, reverse: true }
pub const way = Style { color: :numbered(51), bold: true }

table color_number(tag: Tag) -> u8 {
  :a => 220
  :b => 81
  :c => 213
  :d => 208
  :e => 155
  :f => 147
}

// A job has the same color on the map, on the bike and on the board.
pub fn job_block(tag: Tag) -> Style { Style { color: :numbered(color_number(tag)), reverse: true } }

pub fn job_text(tag: Tag) -> Style { Style { color: :numbered(color_number(tag)) } }
