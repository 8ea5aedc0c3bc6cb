// Reads an 80 by 24 screen back, as a player would, so that tests can judge what is really shown.
import ./yard { Creature, Kind, Perch, Spot, Square, Yard }

// Returns the lines of a rectangle, with single spaces between their words.
fn region(screen: Str, left: Size, top: Size, width: Size, height: Size) -> List<Text> {
  screen.lines()[top..top + height].map(line => {
    var text = ""
    for char in line.pad_end(80).char_list()[left..left + width] { text.push_char(char) }
    text.words().list().join(" ")
  })
}

// Returns the picture of each of the yard's squares.
fn pictures(screen: Str) -> List<Text> {
  List.filled_by(24, spot => region(screen, 1 + spot % 6 * 8, 1 + spot / 6 * 4, 8, 4).join("\n"))
}

fn square_in(picture: Str) -> Square {
  if picture.contains("╥═╥") { return :fence }
  if picture.contains("trough") { return :trough }
  perch: Perch = if picture.contains("┬─┬") {
    :stool
  } else if picture.contains("▓") {
    :bale
  } else {
    :grass
  }

  kind = Kind.all.first_where(one => picture.contains(one.name)) else return :open(perch, none)
  :open(perch, Creature {
    kind,
    has_hat: picture.contains("_▄▄_"),
    has_sack: picture.contains("&"),
  })
}

pub fn drawn_yard(screen: Str) -> Yard {
  var scene = Yard {}
  for spot, picture in pictures(screen) { scene.squares[spot] = square_in(picture) }
  scene
}

// Returns the spots that are in the saucer's beam.
pub fn beamed(screen: Str) -> List<Spot> {
  drawn = pictures(screen)
  List.filled_by(24, spot => Spot(spot)).filter(spot => drawn[spot].contains("»"))
}

// The points that are written on the yard's bottom border.
pub fn standing(screen: Str) -> Text { region(screen, 1, 17, 48, 1)[0].replace("─", "").trim() }

// The inside of the small notebook beside the yard.
pub fn notebook_panel(screen: Str) -> List<Text> { region(screen, 51, 1, 28, 10) }

// The lines of the open notebook's page, below its tabs, without the blank ones.
pub fn notebook_page(screen: Str) -> List<Text> {
  region(screen, 1, 3, 76, 18).filter(line => not line.is_empty())
}

// The panel about the square under the cursor, from its title down.
pub fn inspector(screen: Str) -> List<Text> {
  region(screen, 51, 12, 28, 5).map(line => line.replace("─", "").trim())
}

// The words in the panel that reveals the rule, as one line.
pub fn rule_panel(screen: Str) -> Text {
  region(screen, 51, 1, 28, 16).filter(line => not line.is_empty()).join(" ")
}

// The two lines below the yard, as one. They have the pieces or, in a closed case, the verdict.
pub fn below_yard(screen: Str) -> Text { region(screen, 0, 18, 80, 2).join(" ").trim() }

// The three lines of prose at the bottom.
pub fn message(screen: Str) -> List<Text> { region(screen, 0, 20, 80, 3) }

// The lines of the season's report, below its headings, without the blank ones.
pub fn report(screen: Str) -> List<Text> {
  region(screen, 1, 2, 78, 20).filter(line => not line.is_empty())
}
