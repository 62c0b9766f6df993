import ./sketches { at, towel_yard }

fn look_at(scene: Yard, event: Event, child: Square, dog: Square) -> Look {
  view = sight.sight_in(scene)
  Look { event, yard: scene, sight: view, seen: sighting(view, Placing { child, dog }) }
}

test "with no feet to be seen, only the hidden squares are shaded" {
  known = Knowledge.new(look_at(towel_yard(), :start, at(4, 4), at(0, 5)))
  expect known.shading() == Set.of(grid.squares().filter(square => square.row >= 2))
}

test "one pair of feet may be the dog's, but two pairs can't both be" {
  one = Knowledge.new(look_at(towel_yard(), :start, at(4, 1), at(0, 5)))
  expect one.shading().size == 41 and one.shading().has(at(4, 1))
  two = Knowledge.new(look_at(towel_yard(), :start, at(4, 1), at(0, 1)))
  expect two.shading() == Set.of([at(4, 1), at(0, 1)])
}

test "feet that the dog couldn't have reached are the child's, and the shading spreads from there" {
  var known = Knowledge.new(look_at(towel_yard(), :start, at(7, 2), at(0, 0)))
  known.learn(look_at(towel_yard(), :hider_stepped, at(7, 1), at(0, 0)))
  expect known.shading() == Set.of([at(7, 1)])

  known.learn(look_at(towel_yard(), :hider_stepped, at(7, 2), at(0, 0)))
  expect known.shading() == Set.of([at(7, 2)])
  known.learn(look_at(towel_yard(), :hider_stepped, at(7, 2), at(0, 0)))
  expect known.shading() == Set.of([at(7, 2), at(6, 2), at(8, 2), at(7, 3)])
}

test "seeing the dog later says whose the earlier feet were" {
  var known = Knowledge.new(look_at(towel_yard(), :start, at(7, 1), at(0, 1)))
  known.learn(look_at(towel_yard(), :hider_stepped, at(7, 2), at(0, 0)))
  expect known.shading() == Set.of([at(7, 2)])
}

test "a bark from elsewhere says that the feet are the child's, and a bark from them doesn't" {
  (dog, shaded) = each((at(0, 5), 1), (at(4, 1), 41))
  var known = Knowledge.new(look_at(towel_yard(), :start, at(4, 1), dog))
  known.hear(dog)
  expect known.shading().size == shaded and known.shading().has(at(4, 1))
}

test "a bark says whose the feet are on a later turn, if the dog couldn't have reached them" {
  (dog, shaded) = each((at(0, 5), 1), (at(7, 2), 41))
  var known = Knowledge.new(look_at(towel_yard(), :start, at(7, 2), dog))
  known.hear(dog)
  known.learn(look_at(towel_yard(), :hider_stepped, at(7, 1), dog))
  expect known.shading().size == shaded and known.shading().has(at(7, 1))
}
