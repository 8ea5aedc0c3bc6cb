// Draws the yard. Everything is told apart by its shape or name as well as by its color.
import extra/tui { Color, Frame, Style }
import ./yard { Creature, Kind, Perch, Spot, Yard }

// A square's first and last columns are kept for the marks around it.
const square_width = 8
const square_height = 4

pub const width = yard.columns * square_width
pub const height = yard.rows * square_height

pub const alien = Style { color: :green, bold: true }
pub const key = Style { color: :cyan, bold: true }
const wood = Style { color: :yellow }
const water = Style { color: :blue }

pub data Look { face: Str, color: Color }

pub table look(kind: Kind) -> Look {
  :farmer => Look { face: "(o_o)/", color: :cyan }
  :girl   => Look { face: "@(^^)@", color: :blue }
  :cow    => Look { face: "^(OO)^", color: :usual }
  :pig    => Look { face: "(:oo:)", color: :magenta }
  :sheep  => Look { face: `{{oo}}`, color: :usual }
  :hen    => Look { face: `\(_)o>`, color: :red }
  :bee    => Look { face: "-(||o)", color: :yellow }
  :worm   => Look { face: "_/\\_/o", color: :magenta }
}

fn corner(spot: Spot) -> (Int, Int) {
  (yard.column_of(spot) * square_width, yard.row_of(spot) * square_height)
}

// Writes text in the middle of one of a square's lines.
fn put_centered(edit frame: Frame, spot: Spot, line: Int, text: Str, style: Style) {
  (left, top) = corner(spot)
  frame.put(left + (square_width - text.char_count()) / 2, top + line, text, style)
}

pub fn draw_yard(edit frame: Frame, shown: Yard) {
  for spot in 0..yard.spot_count {
    match shown.squares[spot] {
      :fence => {
        put_centered(edit frame, spot, 2, "╥═╥══╥═╥", wood)
        put_centered(edit frame, spot, 3, "╨═╨══╨═╨", wood)
      }
      :trough => {
        put_centered(edit frame, spot, 2, `\~~~~/`, water)
        put_centered(edit frame, spot, 3, "trough", water)
      }
      :open(perch, occupant) => {
        draw_perch(edit frame, spot, perch)
        if occupant is some(creature) {
          draw_creature(edit frame, spot, creature, if perch is :grass { 3 } else { 2 })
        }
      }
    }
  }
}

fn draw_perch(edit frame: Frame, spot: Spot, perch: Perch) {
  match perch {
    :grass => put_centered(edit frame, spot, 3, ",,", Style { color: :green, dim: true })
    :stool => put_centered(edit frame, spot, 3, "┬─┬─┬ ", wood)
    :bale => put_centered(edit frame, spot, 3, "▓▓▓▓▓▓", wood)
  }
}

// A creature is three lines tall: its hat and sack, its face, and its name on `feet_line`.
fn draw_creature(edit frame: Frame, spot: Spot, creature: Creature, feet_line: Int) {
  (left, top) = corner(spot)
  Look { face, color } = look(creature.kind)
  if creature.has_hat {
    frame.put(left + 1, top + feet_line - 2, "_▄▄_", Style { color: :red })
  }

  if creature.has_sack { frame.put(left + 5, top + feet_line - 2, "&▄", wood) }
  put_centered(edit frame, spot, feet_line - 1, face, Style { color, bold: true })
  put_centered(edit frame, spot, feet_line, creature.kind.name, Style { color })
}

// Puts a greeted creature in the saucer's beam.
pub fn draw_beam(edit frame: Frame, spot: Spot) {
  (left, top) = corner(spot)
  for line in 0..square_height {
    frame.put(left, top + line, "»", alien)
    frame.put(left + square_width - 1, top + line, "«", alien)
  }
}

pub fn draw_cursor(edit frame: Frame, spot: Spot, is_carrying: Bool) {
  (left, top) = corner(spot)
  right = left + square_width - 1
  bottom = top + square_height - 1
  marks = if is_carrying { ["╔", "╗", "╚", "╝"] } else { ["┏", "┓", "┗", "┛"] }
  style = Style { color: if is_carrying { :cyan } else { :usual }, bold: true }
  frame.put(left, top, marks[0], style)
  frame.put(right, top, marks[1], style)
  frame.put(left, bottom, marks[2], style)
  frame.put(right, bottom, marks[3], style)
}

// Draws the saucer on its way across the yard, `done` steps of `total` along.
pub fn draw_saucer(edit frame: Frame, done: Size, total: Size) {
  saucer_width = 13
  left = (width + saucer_width) * done / total - saucer_width
  top = [0, 0, 1, 1][done / 2 % 4]
  frame.put(left + 3, top, ".-(ö)-.", alien)
  frame.put(left, top + 1, if done % 4 < 2 { "<=o=•=o=•=o=>" } else { "<=•=o=•=o=•=>" }, alien)

  // Its searchlight widens on the way down.
  for line in top + 2..height {
    spread = 1 + (line - top) / 3
    frame.put(left + 6 - spread, line, "░", Style { color: :green })
    frame.put(left + 6 + spread, line, "░", Style { color: :green })
  }
}
