import random
import ./screens { Screen }
import ./sketches { at, sketched }

fn drawn(picture: Picture) -> List<Text> {
  var frame = Frame.new((width, height))
  draw(edit frame, Palette.of(:ansi256), picture)
  frame.text().lines().map(line => copy line)
}

test "washing, figures, sight and shading can be told apart without color" {
  picture = Picture {
    yard: sketched(["SSS.tt.SSS"], at(4, 0), at(0, 0)),
    child: at(2, 1),
    dog: at(0, 0),
    feet: [at(5, 1)],
    shaded: Set.of([at(0, 1), at(5, 1)]),
    selected: :piece(1),
  }

  expect drawn(picture)[..6] == [
    "╭──────────────────────────────────────────────────╮",
    "│ dog                                              │",
    "│2Dad   •    •    •  1Mum   •    •    •    ·    ·  │",
    "┣▐█████ A █████▌─────▐▚▚▚‹B›▚▚▌─────▐█████ C █████▌┫",
    "│▐█████████████▌      ╵╵╵╵╵╵╵╵      ▐█████████████▌│",
    "│░░·░░  •   Kid   •    _  ░┘ └░  _    •    ·    ·  │",
  ]
}

test "the dog doesn't hide a warning, and Dad doesn't hide the route" {
  scene = sketched(["SSS.tt.SSS"], at(4, 0), at(0, 0))
  (picture, mark) = each(
    (Picture { yard: scene, dog: at(2, 1), risky: Set.of([at(2, 1)]) }, "!"),
    (Picture { yard: scene, trail: Map.of_pairs([(at(0, 0), Direction.right)]) }, "→"),
  )

  expect drawn(picture).any(line => line.contains(mark))
}

test "every shaded square shows it, whoever stands there" (
  seed: u32,
  shaded: List<Square>,
  child: Square,
  dog: Square,
) {
  var rng = random.new(seed)
  scene = yard.deal(edit rng)
  lines = drawn(Picture { yard: scene, child, dog, feet: [dog], shaded: Set.of(shaded) })
  for square in grid.squares() {
    (x, y) = middle(square)
    expect (lines[y].char_list()[x + 2] == '░') == shaded.has(square)
  }
}

test "every warning and arrow shows on its own square, and hides nobody" (
  seed: u32,
  risky: List<Square>,
  steps: List<(Square, Direction)>,
  child: Square,
  dog: Square,
) {
  var rng = random.new(seed)
  scene = yard.deal(edit rng)

  // Marks are put under each figure too, since few would land there by chance.
  figures = [child, dog, scene.mum, scene.dad]
  plain = Picture { yard: scene, child, dog }
  marked = Picture {
    ..plain,
    risky: Set.of(risky + figures.filter(_ => rng.chance(0.5))),
    trail: Map.of_pairs(steps + rng.sample(figures, 2).map(square => (square, Direction.up))),
  }

  // On the screen, the board is below a title.
  (before, after) =
    (Screen.new("\n{drawn(plain).join("\n")}"), Screen.new("\n{drawn(marked).join("\n")}"))
  expect Set.of(after.squares_with("!")) == marked.risky
  for (direction, glyph) in [(Direction.up, "↑"), (:down, "↓"), (:left, "←"), (:right, "→")] {
    expect after.squares_with(glyph)
      == grid.squares().filter(square => marked.trail.get(square) == direction)
  }

  for name in ["Kid", "dog", "Mum", "Dad"] {
    expect after.squares_with(name) == before.squares_with(name)
  }
}

test "a bark shows on its own square, and all else that was there still shows" (seed: u32) {
  var rng = random.new(seed)
  scene = yard.deal(edit rng)
  for bark in grid.squares() {
    quiet = Picture {
      yard: scene,
      feet: [bark].filter(_ => rng.chance(0.5)),
      shaded: Set.of([bark].filter(_ => rng.chance(0.5))),
    }

    (before, after) = (drawn(quiet), drawn(Picture { ..quiet, bark }))
    expect Screen.new("\n{after.join("\n")}").squares_with("woof") == [bark]

    (x, y) = middle(bark)
    for row in 0..height { expect row == y - 1 or after[row] == before[row] }
    for hem in ['█', '╵'] {
      expect after[y - 1].char_list()[x - 2..=x + 2].has(hem)
        == before[y - 1].char_list()[x - 2..=x + 2].has(hem)
    }
  }
}
