// What a terminal sends for the keys that the tests press.
import random { Rng }
import ./board
import ./grid { Direction }
import ./yard { Move }

pub const up = "\x1b[A"
pub const down = "\x1b[B"
pub const right = "\x1b[C"
pub const left = "\x1b[D"
pub const escape = "\x1b[27u"
pub const shift_tab = "\x1b[Z"

pub table arrow_for(direction: Direction) -> Str {
  :up    => up
  :down  => down
  :left  => left
  :right => right
}

// Returns the three keys that pick, aim and make a move.
pub fn strokes_of(move: Move) -> List<Text> {
  ["{board.label(move.mover)}", arrow_for(move.direction), "\r"]
}

pub fn keys_to_aim(move: Move) -> Text { strokes_of(move)[..2].join("") }

pub fn keys_to_make(move: Move) -> Text { strokes_of(move).join("") }

// An arrow mostly comes with its Enter, so that rounds get played to their end.
const inputs: List<Text> = [
  "{up}\r",
  "{down}\r",
  "{left}\r",
  "{right}\r",
  " ",
  left,
  "1",
  "2",
  "\t",
  "o",
  escape,
  "s",
  "??",
  "r",
  "x",
  "t",
  "w",
]

// Returns something that a player might type in a round or its replay.
pub fn any_input(edit rng: Rng) -> Text { inputs[rng.below(inputs.size)] }
