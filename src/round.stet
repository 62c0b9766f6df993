// The referee of one round. Only this knows where the child and the dog really are.
import ./grid { Square, is_step }
import ./knowledge { Event, Knowledge, Look, explains, moves_in }
import ./sight { Placing }
import ./yard { Move, Yard }

pub const turns = 20

pub type Phase = seeker_to_move | hider_to_step | found | stayed_hidden
pub type Refusal = out_of_turn | too_far | in_plain_sight

// What comes of trying to whistle.
pub type Whistle = answered | not_needed | used_up

// `route` has the real placing at each of the seeker's looks.
pub type Round { pub readonly known: Knowledge, pub readonly route: List<Placing> }
  // The child and the dog have moved legally, and the seeker was told the truth about them.
  claim explains(@route, @known.looks)
  claim every each in @known.looks { each.sight == sight.sight_in(each.yard) }

  // The last turn has no step, since nobody would look for the child after it.
  claim @route.size <= 2 * turns

  // The seeker's moves and the child's steps take turns, and each is recorded as what it was.
  claim @known.looks[0].event is :start
  claim every at in 1..@known.looks.size {
    comes_next(@known.looks[at - 1], @known.looks[at], is_seekers_turn: at % 2 == 1)
  }

  // The dog barks at most once, and from its real square.
  claim every at in 0..@known.looks.size {
    if @known.looks[at].bark is some(square) {
      square == @route[at].dog and every earlier in 0..at { @known.looks[earlier].bark is none }
    }
  }

// Says that `after` can be the look after `before`. Nothing comes after the child is found.
spec fn comes_next(before: Look, after: Look, is_seekers_turn: Bool) -> Bool {
  before.seen.child is none and match after.event {
    :start => false
    :seeker_moved(move) => is_seekers_turn and yard.is_moved(before.yard, move, after.yard)
    :hider_stepped => not is_seekers_turn and after.yard == before.yard and after.seen.child is none
  }
}

// Says that `after` has all of the looks in `before`, and then one more, which follows this event.
pub spec fn records(before: Round, event: Event, after: Round) -> Bool {
  after.known.looks == before.known.looks + [after.known.latest()]
    and after.known.latest().event == event
    and after.known.latest().bark is none
}

fn look(event: Event, scene: Yard, placing: Placing) -> Look {
  view = sight.sight_in(scene)
  Look { event, yard: scene, sight: view, seen: sight.sighting(view, placing) }
}

// Starts a round. The child can hide anywhere that's out of plain sight.
pub fn Round.new(scene: Yard, placing: Placing) -> Round {
  claim fails == (sight.sight_in(scene).at(placing.child) is :plain)
  claim if succeeds {
    result.route == [placing]
      and result.known.latest().yard == scene
      and result.phase() is :seeker_to_move
      and not result.has_whistled()
  }

  first = look(:start, scene, placing)
  if first.seen.child is not none { fail Refusal.in_plain_sight }
  Round { known: Knowledge.new(first), route: [placing] }
}

pub fn Round.placing(self) -> Placing { @route[@route.size - 1] }

pub fn Round.phase(self) -> Phase {
  claim (result is :found) == (@known.latest().sight.at(@placing().child) is :plain)
  claim (result is :stayed_hidden) == (result is not :found and @moves_made() == 20)
  claim if result is :seeker_to_move { @known.latest().event is :start | :hider_stepped }
  claim if result is :hider_to_step { @known.latest().event is :seeker_moved(_) }

  if @known.latest().seen.child is not none {
    :found
  } else if @route.size == 2 * turns {
    :stayed_hidden
  } else if @route.size % 2 == 1 {
    :seeker_to_move
  } else {
    :hider_to_step
  }
}

pub fn Round.is_over(self) -> Bool {
  claim result == (@known.latest().seen.child is not none or @moves_made() == 20)

  @phase() is :found | :stayed_hidden
}

pub fn Round.moves_made(self) -> Int {
  claim result == @known.looks.count(each => each.event is :seeker_moved(_))

  proof every_other_look_is_a_move(@known.looks)
  moves_in(@known.looks)
}

// Makes the seeker's move.
pub fn Round.seek(edit self, move: Move) {
  claim succeeds
    == ((old self).phase() is :seeker_to_move
      and yard.is_legal((old self).known.latest().yard, move))
  claim if fails { identical(self, old self) }
  claim if succeeds {
    records(old self, :seeker_moved(move), self)
      and @route == old @route + [(old self).placing()]
      and yard.is_moved((old self).known.latest().yard, move, @known.latest().yard)
  }

  if @phase() is not :seeker_to_move { fail Refusal.out_of_turn }
  placing = @placing()
  moved = @known.latest().yard.after(move)
  @known.learn(look(:seeker_moved(move), moved, placing))
  @route.push(placing)
}

// Takes the child's secret step, and the dog's with it.
pub fn Round.step(edit self, to: Placing) {
  claim succeeds
    == ((old self).phase() is :hider_to_step
      and is_step((old self).placing().child, to.child)
      and is_step((old self).placing().dog, to.dog)
      and sight.sight_in((old self).known.latest().yard).at(to.child) is not :plain)
  claim if fails { identical(self, old self) }
  claim if succeeds {
    records(old self, :hider_stepped, self)
      and @route == old @route + [to]
      and @known.latest().yard == (old self).known.latest().yard
  }

  if @phase() is not :hider_to_step { fail Refusal.out_of_turn }
  from = @placing()
  if not from.child.steps().has(to.child) or not from.dog.steps().has(to.dog) {
    fail Refusal.too_far
  }

  next = look(:hider_stepped, @known.latest().yard, to)
  if next.seen.child is not none { fail Refusal.in_plain_sight }
  @known.learn(next)
  @route.push(to)
}

pub fn Round.has_whistled(self) -> Bool {
  claim result == any at in 0..@known.looks.size { @known.looks[at].bark is not none }

  @known.looks.any(each => each.bark is not none)
}

// Says that these are the same but for their barks.
pub spec fn is_same_course(a: Round, b: Round) -> Bool {
  a.route == b.route and every at in 0..a.known.looks.size {
    a.known.looks[at].event == b.known.looks[at].event
      and a.known.looks[at].yard == b.known.looks[at].yard
      and a.known.looks[at].seen == b.known.looks[at].seen
  }
}

// What's seen at a look depends only on the yard and the placing.
pub proof fn same_scene_looks_the_same(a: Round, b: Round, at: Int) {
  claim if 0 <= at < min(a.route.size, b.route.size)
      and a.route[at] == b.route[at]
      and a.known.looks[at].yard == b.known.looks[at].yard {
    a.known.looks[at].seen == b.known.looks[at].seen
  }
}

// Has the dog bark, unless it has already in this round, or it's in plain sight.
pub fn Round.whistle(edit self) -> Whistle {
  spec was = old self
  claim fails == (not was.has_whistled() and was.phase() is not :seeker_to_move)
  claim is_same_course(was, self)
  claim if succeeds {
    (result is :used_up) == was.has_whistled()
      and (result is :not_needed)
        == (not was.has_whistled() and was.known.latest().sight.at(was.placing().dog) is :plain)
  }

  claim if succeeds and result is :answered {
    @known.latest().bark == was.placing().dog
  } else {
    identical(self, was)
  }

  if @has_whistled() { return :used_up }
  if @phase() is not :seeker_to_move { fail Refusal.out_of_turn }
  if @known.latest().seen.dog is not none { return :not_needed }
  @known.hear(@placing().dog)
  :answered
}

// A seeker who trusts the shading is never looking in the wrong place.
pub proof fn the_child_is_always_shaded(round: Round) {
  claim round.known.shading().has(round.placing().child)

  knowledge.no_possible_square_is_left_out(round.known, round.route)
}

// These four say that the seeker's knowledge holds nothing but what was seen, even in the order of
// its placings. Two rounds that start out looking alike, and go on looking alike, have the same.
pub proof fn an_unseen_start_leaves_no_trace(scene: Yard, a: Placing, b: Placing) {
  claim if Round.new(scene, a) returns one and Round.new(scene, b) returns other {
    differ_only_if_seen(one, other)
  }
}

pub fn a_move_leaves_no_trace(take a: Round, take b: Round, move: Move) -> ProofOnly<Bool> {
  proved require identical(a.known, b.known)
  claim if succeeds { result }

  a.seek(move)
  b.seek(move)
  proof_only(differ_only_if_seen(a, b))
}

pub fn an_unseen_step_leaves_no_trace(
  take a: Round,
  take b: Round,
  to_a: Placing,
  to_b: Placing,
) -> ProofOnly<Bool> {
  proved require identical(a.known, b.known)
  claim if succeeds { result }

  a.step(to_a)
  b.step(to_b)
  proof_only(differ_only_if_seen(a, b))
}

pub fn a_bark_tells_only_of_the_dog(take a: Round, take b: Round) -> ProofOnly<Bool> {
  proved require identical(a.known, b.known)
  claim if succeeds { result }

  (one, other) = (a.whistle(), b.whistle())
  proof_only(one == other and if a.placing().dog == b.placing().dog { identical(a.known, b.known) })
}

spec fn differ_only_if_seen(a: Round, b: Round) -> Bool {
  if a.known.latest().seen == b.known.latest().seen { identical(a.known, b.known) }
}

proof fn every_other_look_is_a_move(looks: [Look]) {
  require every at in 0..looks.size { (looks[at].event is :seeker_moved(_)) == (at % 2 == 1) }

  claim looks.count(each => each.event is :seeker_moved(_)) == looks.size / 2

  if looks.size > 0 { every_other_look_is_a_move(looks[..looks.size - 1]) }
}
