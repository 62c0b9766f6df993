import random
import ./sketches { at, sketched, slide, two_sheets_and_a_towel }

// The child is behind the second sheet, which has room to slide either way.
fn behind_a_sheet() -> Round {
  scene = two_sheets_and_a_towel()
  Round.new(scene, Placing { child: at(4, 1), dog: at(9, 5) })
}

test "the child can't start in plain sight" {
  scene = sketched([], at(4, 0), at(0, 0))
  expect Round.new(scene, Placing { child: at(4, 1), dog: at(9, 5) }) fails :in_plain_sight
}

test "opening a sightline on the child ends the round" {
  var round = behind_a_sheet()
  round.seek(slide(1, :right))
  expect round.phase() is :found and round.moves_made() == 1
  expect round.step(round.placing()) fails Refusal.out_of_turn
  expect round.seek(slide(1, :left)) fails Refusal.out_of_turn
}

test "the sides take turns, and a move that's refused costs nothing" {
  var round = behind_a_sheet()
  expect round.step(round.placing()) fails Refusal.out_of_turn
  expect round.seek(slide(0, :left)) fails yard.Blocked.post
  round.seek(slide(2, :left))
  expect round.seek(slide(2, :right)) fails Refusal.out_of_turn
  expect round.step(Placing { child: at(5, 2), dog: at(9, 5) }) fails :too_far
  expect round.step(Placing { child: at(4, 2), dog: at(7, 5) }) fails :too_far
  expect round.step(Placing { child: at(4, 0), dog: at(9, 5) }) fails :in_plain_sight
  round.step(Placing { child: at(4, 2), dog: at(8, 5) })
  expect round.phase() is :seeker_to_move and round.moves_made() == 1
}

test "the hider wins after the twentieth move, unless that move finds the child" {
  var round = behind_a_sheet()
  for turn in 1..20 {
    round.seek(slide(0, if turn % 2 == 1 { :right } else { :left }))
    round.step(round.placing())
  }

  (last_move, ending) =
    each((slide(0, :left), Phase.stayed_hidden), (slide(1, :right), Phase.found))
  round.seek(last_move)
  expect round.phase() == ending and round.moves_made() == 20
}

test "the dog barks from its own square, once a round, and only on the seeker's turn" {
  var round = behind_a_sheet()
  round.seek(slide(2, :left))
  expect round.whistle() fails Refusal.out_of_turn
  round.step(Placing { child: at(4, 2), dog: at(8, 5) })
  expect round.whistle() == :answered
  expect round.known.looks.map(look => look.bark) == [none, none, at(8, 5)]
  expect round.phase() is :seeker_to_move and round.moves_made() == 1

  round.seek(slide(2, :right))
  round.step(round.placing())
  expect round.whistle() == :used_up and round.known.latest().bark is none
}

test "a dog in plain sight needs no whistle, but its feet aren't enough" {
  (dog, outcome) = each((at(1, 0), Whistle.not_needed), (at(4, 1), Whistle.answered))
  var round = Round.new(sketched(["SSS.tt"], at(4, 0), at(0, 0)), Placing { child: at(9, 5), dog })
  expect round.whistle() == outcome and round.has_whistled() == (outcome is :answered)
}

// Returns the end of every whole route that could have given these looks, by trying them all.
fn possible_ends(looks: [Look], from: Placing) -> List<Square> {
  if sight.sighting(sight.sight_in(looks[0].yard), from) != looks[0].seen { return [] }
  if looks[0].bark is not none and looks[0].bark != from.dog { return [] }
  if looks.size == 1 { return [from.child] }
  if looks[1].event is not :hider_stepped { return possible_ends(looks[1..], from) }
  near_child = grid.squares().filter(square => square.distance(from.child) <= 1)
  near_dog = grid.squares().filter(square => square.distance(from.dog) <= 1)
  near_child.flat_map(child => {
    near_dog.flat_map(dog => possible_ends(looks[1..], Placing { child, dog }))
  })
}

test "the shading matches a search of every route, after a turn and a half" {
  var rng = random.new(each(0..4))
  whistles_on = each(0, 1, 2)  // The third turn never comes.
  scene = yard.deal(edit rng)

  // They start behind a towel if they can, where there's most to work out.
  view = sight.sight_in(scene)
  spots = grid.squares()
    .filter(square => view.at(square) is not :plain)
    .sorted_by(square => -view.at(square).rank)
  var round = Round.new(scene, Placing { child: spots[0], dog: spots[rng.below(3)] })
  while round.route.size < 4 and not round.is_over() {
    if round.moves_made() == whistles_on { _ = round.whistle() }
    options = round.known.latest().yard.options()
    round.seek(options[rng.below(options.size)].0)
    if round.route.size == 2 and not round.is_over() { round.step(round.placing()) }
  }

  var ends = Set<Square>()
  for child in grid.squares() {
    for dog in grid.squares() {
      ends.extend(possible_ends(round.known.looks, Placing { child, dog }))
    }
  }

  expect round.known.shading() == ends
}
