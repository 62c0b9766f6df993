// That every screen can be read, on a light terminal or a dark one, in 256 colors or in 16.
import random
import ./board
import ./keystrokes { any_input, escape, keys_to_aim, left }
import ./level { Level }
import ./player { Player, computer_pause }
import ./screens { Screen }
import ./sketches { at }
import ./themes { Cell, Theme, contrast, corner_of, place_of }

test "the title screen and the rules fit, and nothing on them is faint" {
  theme = each(Theme.all)
  var player = Player.new(1, each(Level.all))
  player.support = each(:ansi256, :ansi16)
  for keys in ["", "1?"] {
    screen = player.press(keys)
    expect screen.contains("q quit") and not screen.contains("…")
    expect player.faint_glyphs(theme).keys() == []
  }
}

test "nothing is faint on any screen, whether the terminal is light or dark" {
  set_time_limit(120s)
  (theme, seed) = (each(Theme.all), each(0..2))
  var player = Player.new(u64(seed), :hard), rng = random.new(seed), replays = 0
  player.support = each(:ansi256, :ansi16)
  var faint = player.faint_glyphs(theme)
  _ = player.press(if seed == 0 { "1" } else { "2" })
  for _ in 0..300 {
    faint.add_all(player.faint_glyphs(theme))
    if player.state.stage is :replay(_, _) { replays += 1 }
    _ = (player.press(any_input(edit rng)), player.wait(1s))
  }

  expect faint.keys() == [] and replays > 0
}

// Returns the least contrast between a block of sheet and the cells that border it.
fn contrast_around(cells: [List<Cell>], corner: (Int, Int), size: (Int, Int), theme: Theme) -> F64 {
  ((x, y), (width, height)) = (corner, size)
  var least = 21.0
  for row in y - 1..=y + height {
    for column in x - 1..=x + width {
      if x <= column < x + width and y <= row < y + height { continue }
      least = min(least, contrast(cells[y][x].fill(theme), cells[row][column].fill(theme)))
    }
  }

  least
}

test "the title stands out from its sheet, and that from its surroundings, light or dark" {
  (theme, frame) = (each(Theme.all), Player.new(1, :hard).frame())
  (cells, title) = (themes.cells_of(frame), "Feet Beneath the Sheets")
  (x, y) = place_of(frame, title)
  for cell in cells[y][x..x + title.size] {
    (ink, paper) = cell.ink_and_paper(theme)
    expect contrast(ink, paper) >= 7.0 and paper == cells[y - 1][x].fill(theme)
  }

  expect contrast_around(cells, place_of(frame, "█"), (34, 5), theme) >= 7.0
}

test "the legend's sheet stands out from its surroundings, light or dark" {
  (theme, frame) = (each(Theme.all), Player.seeking(1, :hard).frame())
  swatch = place_of(frame, "███ sheet: hides all")
  expect contrast_around(themes.cells_of(frame), swatch, (3, 1), theme) >= 7.0
}

test "on every screen, the three grounds differ, and each square has the legend's for its mark" {
  set_time_limit(120s)
  seed = each(0..2)
  var player = Player.new(u64(seed), :hard), rng = random.new(seed), marks_seen = Set<Str>()
  player.support = each(:ansi256, :ansi16)
  _ = player.press(if seed == 0 { "1" } else { "2" })
  for _ in 0..100 {
    frame = player.shown()
    (cells, grounds) = (themes.cells_of(frame), themes.legends_grounds(frame))
    expect grounds[0] != grounds[1] and grounds[1] != grounds[2] and grounds[0] != grounds[2]
    for kind, mark in ["•", "_", "·"] {
      for square in Screen.new(frame.text()).squares_with(mark) {
        expect corner_of(cells, square).style.background == grounds[kind]
        marks_seen.add(mark)
      }
    }

    _ = (player.press(any_input(edit rng)), player.wait(1s))
  }

  expect marks_seen.size == 3
}

test "the shading stands out in a preview's plain sight, out of sight and beside feet" {
  (keys, square, mark) = each(
    ("m{left}", at(3, 4), "•"),
    ("m{left}", at(0, 0), "·"),
    ("m{left}{escape}1{left}\r", at(5, 4), board.feet_glyph),
  )

  var player = Player.seeking(7, :medium)
  player.support = each(:ansi256, :ansi16)
  _ = player.press(keys)
  expect Screen.new(player.wait(computer_pause)).squares_with(mark).has(square)
  shading = corner_of(themes.cells_of(player.shown()), square)
  expect shading.glyph == '░' and shading.contrast(each(Theme.all)) >= 3.0
}

test "whatever is previewed, all shading stands out from its ground, in the legend's hue" {
  theme = each(Theme.all)
  var grounds = Set<Text>()
  for seed in 0..4 {
    var player = Player.seeking(u64(seed), :hard)
    for (move, _) in player.seekers_game().picture().yard.options() {
      _ = player.press(keys_to_aim(move))
      (cells, (x, y)) = (themes.cells_of(player.frame()), place_of(player.frame(), "░░░ the kid"))
      legends_hue = cells[y][x].hue(theme) else panic("the legend's mark has a color")
      for cell in cells.flat_map(row => row.filter(each => each.glyph == '░')) {
        expect cell.contrast(theme) >= 3.0
        expect cell.hue(theme) is some(hue) and (hue - legends_hue).abs() <= 15.0
        grounds.add("{cell.style.background}")
      }
    }
  }

  expect grounds.size == 4  // The legend has its own.
}
