// Draws the yard. Each thing has its own glyphs, so the game can be played without color.
//
// A square is five cells wide and two tall, with a row for the washing line between squares.
// Whoever stands on it is in the middle of its lower row, and shading is at that row's ends. A
// mark goes in the middle too, or in an upper corner if that's taken. A bark is in the upper row.
import extra/tui { Color, Frame, Style }
import ./grid { Direction, Square }
import ./knowledge { Look }
import ./palette { Palette }
import ./sight { Sight, Visibility }
import ./yard { Mover, Piece, Searcher, Yard }

const square_width = 5
const square_height = 3

// These include the fence.
pub const width = grid.columns * square_width + 2
pub const height = grid.rows * square_height + 1

// Everything that's drawn. What the player mustn't know is left out of it.
pub data Picture {
  yard: Yard,
  child: Square? = none,
  dog: Square? = none,
  feet: List<Square> = [],
  bark: Square? = none,
  shaded: Set<Square> = Set(),
  selected: Mover? = none,
  is_players_child: Bool = false,
  risky: Set<Square> = Set(),

  // Which way the child left each square.
  trail: Map<Square, Direction> = Map(),
}

// Shows just what the searchers saw and heard.
pub fn Picture.of(look: Look) -> Picture {
  seen = look.seen
  Picture { yard: look.yard, child: seen.child, dog: seen.dog, feet: seen.feet, bark: look.bark }
}

fn Picture.has_figure(self, square: Square) -> Bool {
  [@yard.mum, @yard.dad].has(square) or @child == square or @dog == square or @feet.has(square)
}

pub table ground_mark(visibility: Visibility) -> Str {
  :plain  => "•"
  :feet   => "_"
  :hidden => "·"
}

table arrow(direction: Direction) -> Str {
  :up    => "↑"
  :down  => "↓"
  :left  => "←"
  :right => "→"
}

pub fn ground_style(palette: Palette, visibility: Visibility) -> Style {
  ground = palette.ground(visibility)
  Style { color: ground.mark, background: ground.color }
}

pub const feet_glyph = "┘ └"

// Returns the key that picks a searcher or a piece, as it's printed on the board.
pub fn label(mover: Mover) -> Char {
  match mover {
    :searcher(:mum) => '1'
    :searcher(:dad) => '2'
    :piece(index) => Char(u8('A' + index))
  }
}

pub fn name(scene: Yard, mover: Mover) -> Text {
  match mover {
    :searcher(searcher) => searcher.title
    :piece(index) => "{scene.washing[index].cloth.title} {label(mover)}"
  }
}

// Returns the column and row of the cell in the middle of a square.
pub fn middle(square: Square) -> (Int, Int) {
  (square.column * square_width + 3, square.row * square_height + 2)
}

pub fn draw(edit frame: Frame, palette: Palette, picture: Picture) {
  view = sight.sight_in(picture.yard)
  draw_fence(edit frame, palette)
  for square in grid.squares() {
    draw_ground(edit frame, palette, view, square, picture.shaded.has(square))
  }

  for index, piece in picture.yard.washing {
    draw_piece(edit frame, palette, view, piece, :piece(index), picture.selected == :piece(index))
  }

  draw_marks(edit frame, palette, view, picture)
  for searcher in Searcher.all { draw_searcher(edit frame, palette, picture, searcher) }
  for square in picture.feet { draw_figure(edit frame, square, feet_glyph, palette.feet) }

  if picture.child is some(child) {
    figure = if picture.is_players_child { "You" } else { "Kid" }
    draw_figure(edit frame, child, figure, palette.child)
  }

  if picture.dog is some(dog) { draw_dog(edit frame, palette, picture, dog) }
  if picture.bark is some(bark) { draw_bark(edit frame, palette, picture.yard, bark) }
}

fn draw_fence(edit frame: Frame, palette: Palette) {
  wood = Style { color: palette.wood }
  rail = "─".repeat(width - 2)
  frame.put(0, 0, "╭{rail}╮", wood)
  frame.put(0, height - 1, "╰{rail}╯", wood)
  for row in 1..height - 1 {
    has_post = row % square_height == 0
    frame.put(0, row, if has_post { "┣" } else { "│" }, wood)
    frame.put(width - 1, row, if has_post { "┫" } else { "│" }, wood)
  }
}

fn draw_ground(edit frame: Frame, palette: Palette, view: Sight, square: Square, is_shaded: Bool) {
  (x, y) = middle(square)
  style = ground_style(palette, view.at(square))
  frame.put(x - 2, y - 1, "     ", style)
  frame.put(x - 2, y, if is_shaded { "░░ ░░" } else { "     " }, Style {
    ..style,
    color: palette.ground(view.at(square)).shading,
  })

  frame.put(x, y, ground_mark(view.at(square)), style)
  if square.toward(:down) is not none {
    frame.put(x - 2, y + 1, "─────", Style {
      color: palette.wood,
      background: under_line(palette, view, square),
    })
  }
}

// Returns the color of the ground between a square and the one below it.
fn under_line(palette: Palette, view: Sight, above: Square) -> Color {
  below = Square { ..above, row: above.row + 1 }
  palette.ground(sight.dimmer(view.at(above), view.at(below))).color
}

// A sheet hangs down into the squares below its line, and a towel has only a fringe there.
fn draw_piece(
  edit frame: Frame,
  palette: Palette,
  view: Sight,
  piece: Piece,
  mover: Mover,
  is_selected: Bool,
) {
  (color, top, hem) = match piece.cloth {
    :sheet => (palette.sheet, ["▐████", "█████", "████▌"][..], ["▐████", "█████", "████▌"][..])
    :towel => (palette.towel, ["▐▚▚▚▚", "▚▚▚▚▌"][..], [" ╵╵╵╵", "╵╵╵╵ "][..])
  }

  cloth = Style { color: if is_selected { palette.picked_washing } else { color } }
  for peg in 0..piece.cloth.pegs {
    above = Square { column: piece.start + peg, row: piece.line }
    below = Square { ..above, row: piece.line + 1 }
    (x, y) = middle(above)
    frame.put(x - 2, y + 1, top[peg], Style {
      ..cloth,
      background: under_line(palette, view, above),
    })

    ground = palette.ground(view.at(below))
    frame.put(x - 2, y + 2, hem[peg], Style { ..cloth, background: ground.color })
  }

  (x, y) = middle(Square { column: piece.start, row: piece.line })
  name = if is_selected { "‹{label(mover)}›" } else { " {label(mover)} " }
  tag = Style { ..palette.washing_letter, background: cloth.color }
  frame.put(x - 3 + piece.cloth.pegs * square_width / 2, y + 1, name, tag)
}

fn draw_marks(edit frame: Frame, palette: Palette, view: Sight, picture: Picture) {
  for square in picture.risky {
    (x, y) = middle(square)
    style = Style { ..palette.risk, background: palette.ground(view.at(square)).color }
    if picture.has_figure(square) or picture.trail.has(square) {
      frame.put(x - 2, y - 1, "!", style)
    } else {
      frame.put(x, y, "!", style)
    }
  }

  for square, direction in picture.trail {
    (x, y) = middle(square)
    if picture.has_figure(square) {
      frame.put(x + 2, y - 1, arrow(direction), palette.trail)
    } else {
      draw_figure(edit frame, square, " {arrow(direction)} ", palette.trail)
    }
  }
}

fn draw_searcher(edit frame: Frame, palette: Palette, picture: Picture, searcher: Searcher) {
  square = picture.yard.square_of(searcher)
  style = if picture.selected == :searcher(searcher) {
    palette.picked_searcher
  } else {
    palette.searcher
  }

  draw_figure(edit frame, square, searcher.title, style)
  if not picture.shaded.has(square) {
    (x, y) = middle(square)
    frame.put(x - 2, y, "{label(:searcher(searcher))}{searcher.title} ", style)
  }
}

// The dog makes room for anyone else on its square.
fn draw_dog(edit frame: Frame, palette: Palette, picture: Picture, dog: Square) {
  (x, y) = middle(dog)
  has_company = picture.child == dog or picture.yard.mum == dog or picture.yard.dad == dog
  frame.put(x - 1, if has_company { y - 1 } else { y }, "dog", palette.dog)
}

// This leaves one cell of the row, on the side where a towel's fringe would still show.
fn draw_bark(edit frame: Frame, palette: Palette, scene: Yard, bark: Square) {
  (x, y) = middle(bark)
  is_under_an_end =
    scene.washing.any(piece => piece.line == bark.row - 1 and piece.end() == bark.column + 1)
  frame.put(if is_under_an_end { x - 1 } else { x - 2 }, y - 1, "woof", palette.dog)
}

fn draw_figure(edit frame: Frame, square: Square, figure: Str, style: Style) {
  (x, y) = middle(square)
  frame.put(x - 1, y, figure, style)
}
