// Reads the board off an 80 by 24 screen, as a player would, and works out from that alone where
// the child could be. It calls nothing in board.stet or knowledge.stet.
import ./grid { Square }
import ./sight { Placing }

pub type Screen { lines: List<List<Char>> }

pub fn Screen.new(text: Str) -> Screen {
  Screen { lines: text.lines().map(line => line.char_list()) }
}

// Returns the five cells across a square, in its lower row or its upper one.
fn Screen.across(self, square: Square, is_upper: Bool = false) -> Text {
  line = @lines[3 * square.row + if is_upper { 2 } else { 3 }]
  line[5 * square.column + 1..5 * square.column + 6].map(cell => "{cell}").join("")
}

// Returns the squares that have this mark or figure on them, in reading order.
pub fn Screen.squares_with(self, mark: Str) -> List<Square> {
  grid.squares().filter(square => {
    @across(square).contains(mark) or @across(square, is_upper: true).contains(mark)
  })
}

pub fn prompt_on(screen: Str) -> Text { screen.lines()[22] }

// Returns the squares with feet on them, and the dog's.
pub fn figures_on(text: Str) -> (List<Square>, List<Square>) {
  screen = Screen.new(text)
  (screen.squares_with("┘ └"), screen.squares_with("dog"))
}

// Returns the square that "You" is drawn on, and those with an arrow.
pub fn aim_on(text: Str) -> (List<Square>, List<Square>) {
  screen = Screen.new(text)
  (screen.squares_with("You"), ["↑", "↓", "←", "→"].flat_map(arrow => screen.squares_with(arrow)))
}

pub fn woofs_on(text: Str) -> List<Square> { Screen.new(text).squares_with("woof") }

pub const is_a_tip = "This is a tip."

// Every placing of the child and the dog that fits the screens so far.
pub type Reasoner { placings: List<Placing> }

pub fn Reasoner.new() -> Reasoner {
  all = grid.squares()
  Reasoner { placings: all.flat_map(child => all.map(dog => Placing { child, dog })) }
}

pub fn Reasoner.allow_a_step(edit self) {
  all = grid.squares()
  near = Map.of(all, from => (from, all.filter(to => from.distance(to) <= 1)))
  var reached = Set<Placing>()
  for from in @placings {
    for child in near[from.child] {
      for dog in near[from.dog] { reached.add(Placing { child, dog }) }
    }
  }

  @placings = reached.keys()
}

// Keeps the placings that would look like this screen, on which the child hasn't been found.
pub fn Reasoner.study(edit self, screen: Screen) {
  (feet, dogs, hidden) =
    (screen.squares_with("┘ └"), screen.squares_with("dog"), screen.squares_with("·"))
  barks = screen.squares_with("woof")
  @placings.retain(placing => {
    Placing { child, dog } = placing
    (hidden.has(child) or feet.has(child))
      and (if dogs.is_empty() { hidden.has(dog) or feet.has(dog) } else { dogs == [dog] })
      and feet.all(square => square == child or square == dog)
      and barks.all(square => square == dog)
  })
}

pub fn Reasoner.possible_squares(self) -> List<Square> {
  children = Set.of(@placings.map(placing => placing.child))
  grid.squares().filter(square => children.has(square))
}
