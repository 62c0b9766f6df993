// What every screen does with keys: reads them, and lists them in a row.
import extra/term_ui as ui
import extra/tui { Key, Run, Style }
import ./grid { Direction }
import ./palette { Palette }

// The board's labels are capitals, so a letter counts in either case.
pub fn is_letter_pressed(letter: Char) -> Bool {
  ui.is_pressed(:char(letter)) or ui.is_pressed(:char(letter.upper_ascii()))
}

pub fn is_confirm_pressed() -> Bool { ui.is_pressed(:enter) or ui.is_pressed(:char(' ')) }

pub fn pressed_arrow() -> Direction? {
  for direction in Direction.all {
    if ui.is_pressed(arrow_key(direction)) { return direction }
  }

  none
}

table arrow_key(direction: Direction) -> Key {
  :up    => :up
  :down  => :down
  :left  => :left
  :right => :right
}

// Each entry is a key, and what it does.
pub fn show_keys(palette: Palette, keys: [(Text, Text)]) {
  var runs = List<Run>()
  for (key, action) in keys {
    runs.push(Run { text: " {key}", style: palette.key })
    runs.push(Run { text: " {action} ", style: Style { dim: true } })
  }

  ui.styled_text(runs, wraps: false)
}
