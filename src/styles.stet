// The screen's colors. Each also has a mark or a word, for terminals that show none.
import extra/tui { Style }
import ./warnings { Concern }

pub const plain = Style {}
pub const strong = Style { bold: true }
pub const muted = Style { dim: true }
pub const good = Style { color: :green }
pub const bad = Style { color: :red, bold: true }
pub const accent = Style { color: :cyan, bold: true }
pub const trees = Style { color: :numbered(22) }
pub const tree_names = Style { color: :white, background: trees.color }

pub table of_concern(concern: Concern) -> Style {
  :hidden                       => bad
  :clash                        => Style { color: :magenta, bold: true }
  :bright or :late or :sameness => Style { color: :yellow }
}
