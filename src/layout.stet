// Where each part of a Page goes on the screen.
import extra/term_ui as ui
import extra/tui { Style }
import ./board
import ./keyboard { show_keys }
import ./level { Level }
import ./pages { Page }
import ./palette { Palette }
import ./round { Whistle }
import ./sidebar
import ./story

pub fn show_page(take page: Page, level: Level, shows_shading: Bool, palette: Palette) {
  if not shows_shading { page.picture.shaded = Set() }

  ui.row(() => {
    ui.label(" Feet Beneath the Sheets", style: Style { bold: true })
    ui.spacer()
    ui.label(" Level: {level.title}", width: :fixed(sidebar.width))
  })

  ui.row(gap: 1, () => {
    ui.canvas(:fixed(board.width), :fixed(board.height), (edit frame) => {
      board.draw(edit frame, palette, page.picture)
    })

    sidebar.show(palette, page)
  })

  show_news(palette, page.news, page.whistle_news)
  ui.label(" {page.prompt}", style: Style { bold: true })
  show_keys(palette, page.keys + [("s", "shading"), ("?", "rules"), ("q", "quit")])
}

// A turn's news can take both rows, so the whistle goes beside the first, which is the shorter.
fn show_news(palette: Palette, news: [Text], whistle_news: Whistle?) {
  ui.column(height: :fixed(2), () => {
    for index, line in news {
      ui.row(() => {
        ui.label(" {line}")
        if index == 0 and whistle_news is some(whistle) {
          ui.spacer()
          ui.label(" {story.tell_whistle(whistle)} ", style: palette.notice)
        }
      })
    }
  })
}
