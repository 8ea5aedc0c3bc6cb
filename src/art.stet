// Draws the yard. Everything is told apart by its shape or name as well as by its color.
import extra/tui { Color, Frame, Style }
import ./yard { Kind, Spot, Yard }

// A square's first and last columns are kept for the marks around it.
const square_width = 8
const square_height = 4

pub const width = yard.columns * square_width
pub const height = yard.rows * square_height

pub data Look { face: Str, color: Color }

pub table look(kind: Kind) -> Look {
  :farmer => Look { face: "(o_o)/", color: :cyan }
  :girl   => Look { face: "@(^^)@", color: :blue }
  :cow    => Look { face: "^(OO)^", color: :usual }
  :pig    => Look { face: "(:oo:)", color: :magenta }
  :sheep  => Look { face: `{{oo}}`, color: :usual }
  :hen    => Look { face: `\(_)o>`, color: :red }
  :bee    => Look { face: "-(||o)", color: :yellow }
  :worm   => Look { face: "_/\\_/o", color: :magenta }
}

fn corner(spot: Spot) -> (Int, Int) {
  (yard.column_of(spot) * square_width, yard.row_of(spot) * square_height)
}

// Writes text in the middle of one of a square's lines.
fn put_centered(edit frame: Frame, spot: Spot, line: Int, text: Str, style: Style) {
  (left, top) = corner(spot)
  frame.put(left + (square_width - text.char_count()) / 2, top + line, text, style)
}

pub fn draw_yard(edit frame: Frame, shown: Yard) {
  for spot in 0..yard.spot_count {
    if shown.squares[spot] is some(kind) {
      style = Style { color: look(kind).color, bold: true }
      put_centered(edit frame, spot, 2, look(kind).face, style)
      put_centered(edit frame, spot, 3, kind.name, Style { color: style.color })
    } else {
      put_centered(edit frame, spot, 3, ",,", Style { color: :green, dim: true })
    }
  }
}

pub fn draw_cursor(edit frame: Frame, spot: Spot) {
  (left, top) = corner(spot)
  right = left + square_width - 1
  bottom = top + square_height - 1
  style = Style { bold: true }
  frame.put(left, top, "┏", style)
  frame.put(right, top, "┓", style)
  frame.put(left, bottom, "┗", style)
  frame.put(right, bottom, "┛", style)
}
