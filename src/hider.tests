import ./sketches { at, sketched }

test "the child backs away from a sheet that could slide" (seed: u32) {
  var rng = random.new(seed)
  scene = sketched(["SSS.SSS.tt", "SSSSSSSSS."], at(4, 0), at(0, 0))
  expect sight.at_risk(scene).at(at(4, 1)) and not sight.at_risk(scene).at(at(4, 2))
  expect choose_step(scene, at(4, 1), :hard, edit rng) == at(4, 2)
}

test "on a lower level it may not back away, but it never steps into plain sight" {
  var rng = random.new(1)
  level = each(Level.easy, Level.medium)
  scene = sketched(["SSS.SSS.tt", "SSSSSSSSS."], at(4, 0), at(0, 0))
  steps = List.filled_by(200, _ => choose_step(scene, at(4, 1), level, edit rng))
  expect Set.of(steps) == Set.of([at(4, 1), at(4, 2), at(5, 1)])
}

test "the child starts where no first move can find it" (seed: u32) {
  var rng = random.new(seed)
  scene = yard.deal(edit rng)
  start = choose_start(scene, edit rng)
  expect sight.sight_in(scene).at(start) is not :plain
  expect scene.options().all(((_, after)) => sight.sight_in(after).at(start) is not :plain)
}

test "the dog gets everywhere, a step at a time" {
  var rng = random.new(1)
  var dog = place_dog(edit rng), visited = Set<Square>()
  for _ in 0..3000 {
    next = wander(dog, edit rng)
    expect dog.distance(next) <= 1
    dog = next
    visited.add(dog)
  }

  expect visited.size == 60
}
