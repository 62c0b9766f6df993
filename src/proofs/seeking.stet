// Proofs that compare two of a seeker's games: tips don't peek, and neither they nor a whistle
// change the luck. The program never calls these.
part of seeking

// A tip doesn't peek. It's the same in any two rounds that have looked alike, whatever their levels
// and their luck, and whether it's given at once or after the child's step.
pub fn a_tip_does_not_peek(
  take a: Seeking,
  take b: Seeking,
  edit luck_a: Rng,
  edit luck_b: Rng,
) -> ProofOnly<Bool> {
  claim result

  a.ask_for_tip()
  b.ask_for_tip()
  a.play_computer(edit luck_a)
  b.play_computer(edit luck_b)
  proof_only(
    if identical(a.round.known, b.round.known)
        and a.tips.request == :given
        and b.tips.request == :given {
      a.plan == b.plan
    }
  )
}

// A tip that a whistle brings on goes by all that's known after the dog's answer, and nothing else.
pub fn a_waiting_tip_goes_by_the_bark(take game: Seeking, edit luck: Rng) -> ProofOnly<Bool> {
  proved require game.round.phase() is :hider_to_step, not game.round.has_whistled()
  proved require game.tips.request == :waiting
  claim result

  game.whistle(edit luck)
  move = tips.move_for(game.round.known)
  proof_only(game.plan == :aimed(move))
}

// Whatever tips have been taken or asked for, the child's step, or else confirming the same move,
// leaves the same round and the same luck.
pub fn tips_change_no_luck(
  take a: Seeking,
  take b: Seeking,
  luck: Rng,
  is_confirmed: Bool,
) -> ProofOnly<Bool> {
  proved require identical(a.round, b.round), a.level == b.level
  proved require if is_confirmed { a.plan.move() == b.plan.move() }
  claim result

  var luck_a = luck, luck_b = luck
  if is_confirmed {
    a.confirm(edit luck_a)
    b.confirm(edit luck_b)
  } else {
    a.play_computer(edit luck_a)
    b.play_computer(edit luck_b)
  }

  proof_only(identical(a.round, b.round) and identical(luck_a, luck_b))
}

// Whistling and then waiting leaves the same course of events, and the same luck, as just waiting.
pub fn a_whistle_changes_no_luck(game: Seeking, luck: Rng) -> ProofOnly<Bool> {
  claim result

  var whistling = copy game, whistling_luck = luck
  whistling.whistle(edit whistling_luck)
  whistling.play_computer(edit whistling_luck)

  var silent = copy game, silent_luck = luck
  silent.play_computer(edit silent_luck)
  proof_only(
    round.is_same_course(whistling.round, silent.round) and identical(whistling_luck, silent_luck)
  )
}

// These two say that a bark changes nothing later either, whether the player waits or moves.
pub fn a_bark_changes_no_step(take a: Seeking, take b: Seeking, luck: Rng) -> ProofOnly<Bool> {
  proved require round.is_same_course(a.round, b.round), a.level == b.level
  claim result

  var luck_a = luck, luck_b = luck

  // The two games agree on all that the next step or move goes by.
  prove a.round.known.latest().yard == b.round.known.latest().yard
  prove a.round.phase() == b.round.phase()
  a.play_computer(edit luck_a)
  b.play_computer(edit luck_b)

  // The step is chosen from the same yard and luck, so it ends on the same squares.
  prove identical(luck_a, luck_b)
  prove a.round.placing() == b.round.placing()
  proof_only(round.is_same_course(a.round, b.round) and identical(luck_a, luck_b))
}

// Confirming takes any step that's due, and then makes the move unless that step brought news. The
// proof follows both games through those stages.
pub fn a_bark_changes_no_move(take a: Seeking, take b: Seeking, luck: Rng) -> ProofOnly<Bool> {
  proved require round.is_same_course(a.round, b.round), a.level == b.level
  proved require a.plan.move() == b.plan.move()
  claim result

  var luck_a = luck, luck_b = luck
  spec was_a = a.round
  spec was_b = b.round
  spec takes_step = was_a.phase() is :hider_to_step and a.plan.move() is not none
  spec next = was_a.route.size

  // The two games agree on all that the next step or move goes by.
  prove a.round.known.latest().yard == b.round.known.latest().yard
  prove a.round.known.latest().seen == b.round.known.latest().seen
  prove a.round.phase() == b.round.phase()
  a.confirm(edit luck_a)
  b.confirm(edit luck_b)

  // Only the step spends luck, and it's chosen from the same yard and placing in both.
  prove identical(luck_a, luck_b)

  // So it ends on the same squares, and that's where the child and the dog still are.
  prove if takes_step {
    next < a.round.route.size and a.round.route[next] == a.round.placing()
  }

  prove if takes_step {
    next < b.round.route.size and b.round.route[next] == b.round.placing()
  }

  prove a.round.placing() == b.round.placing()

  // A step leaves the yard as it was.
  prove if takes_step { a.round.known.looks[next].yard == was_a.known.latest().yard }
  prove if takes_step { b.round.known.looks[next].yard == was_b.known.latest().yard }

  // So the searchers see the same after it, and the move is held in both games or in neither.
  proof round.same_scene_looks_the_same(a.round, b.round, next)
  prove step_brought_news(was_a, a.round) == step_brought_news(was_b, b.round) by {
    cases takes_step
  }

  // It's the same move in the same yard, so it's also made in both or in neither.
  prove a.round.moves_made() == b.round.moves_made()

  // A move shifts neither the child nor the dog.
  prove a.round.route == b.round.route

  // It leads to the same yard, where the searchers again see the same.
  prove a.round.known.latest().yard == b.round.known.latest().yard
  proof round.same_scene_looks_the_same(a.round, b.round, a.round.route.size - 1)
  prove a.round.known.latest().seen == b.round.known.latest().seen
  proof_only(round.is_same_course(a.round, b.round) and identical(luck_a, luck_b))
}
