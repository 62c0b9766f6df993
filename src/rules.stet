// The title screen, which also says how to play.
import extra/term_ui as ui
import extra/tui { Frame, Style }
import ./palette { Palette }
import ./round
import ./sight

const paragraphs: List<Text> = [
  "A kid is hiding among the washing. Each turn the seeker moves Mum or Dad one square, or slides one piece of washing one peg. Then the kid takes a secret step, or keeps still. The dog wanders too.",
  "Mum and Dad see {sight.range} squares in every direction. Long sheets hide everything. Short towels show feet, but not whose. The kid and the dog can duck under washing, but Mum and Dad need a gap.",
  "The seeker wins by getting the kid in plain sight. The kid wins by staying hidden for {round.turns} moves, until supper.",
]

const levels_and_tips = "The level sets how well the computer plays, and how many tips you get: unlimited on Easy, three a round on Medium and one on Hard. Press t to see what Hard would do in your place. Nothing happens until Enter."

const whistle = "Once a round, a seeker can press w to whistle, at no cost. The dog barks, and \"woof\" marks its square until the seeker's next move."

// `gap` is the number of blank rows between paragraphs.
pub fn show(palette: Palette, gap: Size) {
  ui.canvas(height: :fixed(8), (edit frame) => draw_banner(edit frame, palette))
  ui.column(gap: gap, padding: (4, 0), () => {
    for paragraph in paragraphs { ui.text(paragraph) }
  })
}

// The title screen has the levels themselves in this place.
pub fn explain_help() {
  ui.column(padding: (4, 1), () => {
    ui.text(levels_and_tips)
    ui.text(whistle)
  })
}

// The title hangs on a sheet, between two towels with feet beneath them.
fn draw_banner(edit frame: Frame, palette: Palette) {
  for row in 0..7 { frame.put(1, row, " ".repeat(78), palette.backdrop) }

  wood = Style { ..palette.backdrop, color: palette.wood }
  frame.put(4, 1, "┏{"─".repeat(70)}┓", wood)
  for row in 2..7 {
    frame.put(4, row, "┃", wood)
    frame.put(75, row, "┃", wood)
  }

  frame.put(2, 6, "ʷ".repeat(76), Style { ..palette.backdrop, color: palette.banner_grass })

  sheet = Style { ..palette.backdrop, color: palette.sheet }
  for row in 1..6 { frame.put(23, row, "█".repeat(34), sheet) }
  frame.put(28, 3, "Feet Beneath the Sheets", Style { ..sheet, bold: true, reverse: true })

  for column in [9, 61] {
    for row in 1..4 {
      frame.put(column, row, "▚".repeat(10), Style { ..palette.backdrop, color: palette.towel })
    }

    frame.put(column + 3, 4, "│ │", Style { ..palette.backdrop, color: palette.banner_feet })
    frame.put(column + 2, 5, "─┘ └─", Style { ..palette.backdrop, color: palette.banner_feet })
  }
}
