// The picture at the top of the title screen and of the rules.
import extra/term_ui as ui
import extra/tui { Frame, Style }
import ./palette { Palette }

pub fn show(palette: Palette) {
  ui.canvas(height: :fixed(8), (edit frame) => draw(edit frame, palette))
}

// The game's name hangs on a sheet, between two towels with feet beneath them.
fn draw(edit frame: Frame, palette: Palette) {
  for row in 0..7 { frame.put(1, row, " ".repeat(78), palette.backdrop) }

  wood = Style { ..palette.backdrop, color: palette.wood }
  frame.put(4, 1, "┏{"─".repeat(70)}┓", wood)
  for row in 2..7 {
    frame.put(4, row, "┃", wood)
    frame.put(75, row, "┃", wood)
  }

  frame.put(2, 6, "ʷ".repeat(76), Style { ..palette.backdrop, color: palette.banner_grass })

  sheet = Style { ..palette.backdrop, color: palette.sheet }
  for row in 1..6 { frame.put(23, row, "█".repeat(34), sheet) }
  frame.put(28, 3, "Feet Beneath the Sheets", Style { ..sheet, bold: true, reverse: true })

  for column in [9, 61] {
    for row in 1..4 {
      frame.put(column, row, "▚".repeat(10), Style { ..palette.backdrop, color: palette.towel })
    }

    frame.put(column + 3, 4, "│ │", Style { ..palette.backdrop, color: palette.banner_feet })
    frame.put(column + 2, 5, "─┘ └─", Style { ..palette.backdrop, color: palette.banner_feet })
  }
}
