// The page of rules, which `?` opens during a round.
import extra/term_ui as ui
import ./app { App }
import ./banner
import ./keyboard { is_confirm_pressed, show_keys }
import ./palette { Palette }
import ./round
import ./sight

const basics: List<Text> = [
  "A kid is hiding among the washing. Each turn the seeker moves Mum or Dad one square, or slides one piece of washing one peg. Then the kid takes a secret step, or keeps still. The dog wanders too.",
  "Mum and Dad see {sight.range} squares in every direction. Long sheets hide everything. Short towels show feet, but not whose. The kid and the dog can duck under washing, but Mum and Dad need a gap.",
  "The seeker wins by getting the kid in plain sight. The kid wins by staying hidden for {round.turns} moves, until supper.",
]

const levels_and_tips = "The level sets how well the computer plays, and how many tips you get: unlimited on Easy, three a round on Medium and one on Hard. Press t to see what Hard would do in your place. Nothing happens until Enter."

const whistle = "Once a round, a seeker can press w to whistle, at no cost. The dog barks, and \"woof\" marks its square until the seeker's next move."

// The round waits while this is shown, since its timers aren't drawn.
pub fn show(edit state: App, palette: Palette) {
  banner.show(palette)
  show_basics(gap: 0)  // There's no room for gaps on this page.
  ui.column(padding: (4, 1), () => {
    ui.text(levels_and_tips)
    ui.text(whistle)
  })

  ui.row(padding: (3, 0), () => show_keys(palette, [("Enter", "back to the yard"), ("q", "quit")]))
  if is_confirm_pressed() or ui.is_pressed(:escape) or ui.is_pressed(:char('?')) {
    state.shows_rules = false
  }
}

// The title screen has these too. `gap` is the number of blank rows between paragraphs.
pub fn show_basics(gap: Size) {
  ui.column(gap: gap, padding: (4, 0), () => {
    for paragraph in basics { ui.text(paragraph) }
  })
}
