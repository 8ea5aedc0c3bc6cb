// The open notebook. Page 0 lists the rankings that fit, and each later page is one landing.
import extra/term_ui as ui
import extra/tui { Style }
import ./art
import ./notebook { Landing, Notebook }
import ./survey { Measure }
import ./words
import ./yard

pub fn show(book: Notebook, edit page: Size) {
  ui.panel("Notebook · {words.tally(book)}", height: :fill, gap: 1, padding: (1, 0), () => {
    titles = List.filled_by(book.landings.size + 1, index => if index == 0 {
      "Rankings"
    } else {
      "#{index}"
    })

    ui.tabs("pages", titles.map(title => title[..]), edit page, takes_focus: false)
    if page == 0 {
      ui.scroll_list("rankings", book.fitting.size, index => {
        ui.label(words.ranking_title(book.fitting[index]))
      })
    } else {
      ui.component("landing {page}", () => landing_page(book.landings[page - 1]))
    }
  })
}

// Shows what the aliens measured about each creature, and marks those whom they greeted.
fn landing_page(landing: Landing) {
  profiles = survey.profiles(landing.scene)
  ui.label("They greeted {words.creatures(landing.scene, landing.greeted)} first.")
  ui.column(() => {
    ui.label(table_line("", Measure.all.map(measure => "{measure.name}")), style: Style {
      dim: true,
    })

    ui.scroll_list("creatures", profiles.size, index => {
      profile = profiles[index]
      is_greeted = landing.greeted.has(profile.spot)
      who =
        "{if is_greeted { "»" } else { " " }} {yard.spot_name(profile.spot)} {profile.kind.name}"
      cells = Measure.all.map(measure => words.measurement(profile, measure))
      ui.label(table_line(who, cells), style: if is_greeted { art.alien } else { Style {} })
    })
  })
}

fn table_line(who: Str, cells: [Text]) -> Text {
  var line = who.pad_end(12)
  for index, measure in Measure.all { line.add(cells[index].pad_start(measure.name.size + 3)) }
  line
}
