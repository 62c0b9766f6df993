// What the seeker knows: everything seen so far, and every placing of the child and the dog that
// fits it. The two are tracked as a pair, since what's known of the dog says whose feet are whose.
//
// Nothing here knows where the child really is.
import ./grid { Square, is_step }
import ./sight { Placing, Sight, Sighting, sighting }
import ./yard { Move, Yard }

pub type Event = start | seeker_moved(Move) | hider_stepped

// The searchers look around after each event. If they then whistle, `bark` is where the dog answers
// from. A whistle isn't an event, since nobody moves.
pub data Look { event: Event, yard: Yard, sight: Sight, seen: Sighting, bark: Square? = none }

// Counts the seeker's moves in a round's looks so far. The first look is the start, and then moves
// and steps take turns. Round.moves_made proves that this is the true count.
pub fn moves_in(looks: [Look]) -> Int { looks.size / 2 }

// Says that this placing would have looked and sounded just so.
spec fn agrees(placing: Placing, look: Look) -> Bool {
  sighting(look.sight, placing) == look.seen and (look.bark is none or look.bark == placing.dog)
}

// Says that the child and the dog can get from one placing to the other during this event.
pub spec fn can_follow(before: Placing, event: Event, after: Placing) -> Bool {
  if event is :hider_stepped {
    is_step(before.child, after.child) and is_step(before.dog, after.dog)
  } else {
    before == after
  }
}

// Says that `route`, which has a placing for each look, is legal and would have looked just so.
pub spec fn explains(route: [Placing], looks: [Look]) -> Bool {
  route.size == looks.size
    and every at in 0..looks.size { agrees(route[at], looks[at]) }
    and every at in 1..looks.size { can_follow(route[at - 1], looks[at].event, route[at]) }
}

// Says that a route which explains these looks can end at `now`. It goes back a look at a time, as
// the code's proof needs, and the lemmas at the end of this file tie it to `explains`.
spec fn fits(now: Placing, looks: [Look]) -> Bool {
  last = looks.last() else return false
  agrees(now, last)
    and (looks.size == 1 or any before: Placing {
      can_follow(before, last.event, now) and fits(before, looks[..looks.size - 1])
    })
}

pub type Knowledge { pub readonly looks: List<Look>, pub readonly placings: Set<Placing> }
  claim @looks.size > 0
  claim every placing: Placing { @placings.has(placing) == fits(placing, @looks) }

pub fn Knowledge.new(first: Look) -> Knowledge {
  claim result.looks == [first]

  squares = grid.squares()
  var anywhere = Set<Placing>()
  add_pairs(edit anywhere, squares, squares)
  Knowledge { looks: [first], placings: matching(anywhere, first) }
}

pub fn Knowledge.learn(edit self, look: Look) {
  claim @looks == old @looks + [look]

  reachable = if look.event is :hider_stepped { after_a_step(@placings) } else { @placings }
  @placings = matching(reachable, look)
  @looks.push(look)
}

// Adds a bark to the latest look.
pub fn Knowledge.hear(edit self, bark: Square) {
  proved require @latest().bark is none
  claim @looks == (old @looks)[..@looks.size - 1] + [Look { ..(old self).latest(), bark }]
  claim @looks.size == old @looks.size

  look = Look { ..@latest(), bark }
  @placings = matching(@placings, look)
  @looks[@looks.size - 1] = look
}

fn matching(placings: Set<Placing>, look: Look) -> Set<Placing> {
  claim every placing: Placing {
    result.has(placing) == (placings.has(placing) and agrees(placing, look))
  }

  var kept = Set<Placing>()
  for placing in placings {
    if look.bark is some(square) and placing.dog != square { continue }
    if sighting(look.sight, placing) == look.seen { kept.add(placing) }
  }

  kept
}

fn after_a_step(placings: Set<Placing>) -> Set<Placing> {
  claim every after: Placing {
    result.has(after) == any before in placings { can_follow(before, :hider_stepped, after) }
  }

  var reached = Set<Placing>()
  for before in placings {
    add_pairs(edit reached, before.child.steps(), before.dog.steps())
  }

  reached
}

fn add_pairs(edit placings: Set<Placing>, children: [Square], dogs: [Square]) {
  claim every placing: Placing {
    placings.has(placing)
      == ((old placings).has(placing) or (children.has(placing.child) and dogs.has(placing.dog)))
  }

  for child in children { add_with_each_dog(edit placings, child, dogs) }
}

fn add_with_each_dog(edit placings: Set<Placing>, child: Square, dogs: [Square]) {
  claim every placing: Placing {
    placings.has(placing)
      == ((old placings).has(placing) or (placing.child == child and dogs.has(placing.dog)))
  }

  for dog in dogs { placings.add(Placing { child, dog }) }
}

pub fn Knowledge.latest(self) -> read Look { @looks[@looks.size - 1] }

// Returns the squares where the child could be.
pub fn Knowledge.shading(self) -> Set<Square> {
  claim every square: Square {
    result.has(square) == any placing in @placings { placing.child == square }
  }

  var shaded = Set<Square>()
  for placing in @placings { shaded.add(placing.child) }
  shaded
}

// Wherever a route that explains the looks leaves the child, that square is shaded.
pub proof fn no_possible_square_is_left_out(known: Knowledge, route: [Placing]) {
  require explains(route, known.looks)

  claim known.shading().has(route[route.size - 1].child)

  route_fits(route, known.looks)
}

// Each shaded square is where some route that explains the looks leaves the child.
pub proof fn every_shaded_square_is_possible(known: Knowledge, square: Square) {
  require known.shading().has(square)

  claim any route: [Placing] {
    explains(route, known.looks) and route[route.size - 1].child == square
  }

  prove every placing in known.placings { has_route(placing, known.looks) } by {
    fit_has_route(placing, known.looks)
  }
}

// Says that some route which explains these looks leaves the child on this square.
pub spec fn is_possible(square: Square, looks: [Look]) -> Bool {
  any route: [Placing] {
    route.size > 0 and explains(route, looks) and route[route.size - 1].child == square
  }
}

// The placings have the child on just the possible squares.
pub proof fn placings_are_exact(known: Knowledge) {
  claim every square: Square {
    is_possible(square, known.looks) == any placing in known.placings { placing.child == square }
  }

  prove every placing in known.placings { has_route(placing, known.looks) } by {
    fit_has_route(placing, known.looks)
  }

  prove every route: [Placing] {
    if explains(route, known.looks) { known.placings.has(route[route.size - 1]) }
  } by {
    route_fits(route, known.looks)
  }
}

spec fn has_route(now: Placing, looks: [Look]) -> Bool {
  any route: [Placing] {
    route.size > 0 and explains(route, looks) and route[route.size - 1] == now
  }
}

proof fn route_fits(route: [Placing], looks: [Look]) {
  require looks.size > 0, explains(route, looks)

  claim fits(route[route.size - 1], looks)

  if looks.size > 1 { route_fits(route[..route.size - 1], looks[..looks.size - 1]) }
}

proof fn fit_has_route(now: Placing, looks: [Look]) {
  require fits(now, looks)

  claim has_route(now, looks)

  if looks.size == 1 {
    prove explains([now], looks)
  } else {
    earlier = looks[..looks.size - 1]
    prove every before: Placing {
      if fits(before, earlier) { has_route(before, earlier) }
    } by {
      fit_has_route(before, earlier)
    }

    prove every route: [Placing] {
      if explains(route, earlier)
          and can_follow(route[route.size - 1], looks[looks.size - 1].event, now) {
        explains(route + [now], looks)
      }
    }
  }
}
