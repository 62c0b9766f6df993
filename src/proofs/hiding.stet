// Proofs that compare two of a hider's games: the computer doesn't peek, and neither an early aim
// nor a tip changes the luck. The program never calls these.
part of hiding

// The computer doesn't peek. Given the same level and luck, it makes the same move in any two
// rounds that have looked alike, wherever the child and the dog are, and wherever the player aims.
pub fn computer_does_not_peek(take a: Hiding, take b: Hiding, luck: Rng) -> ProofOnly<Bool> {
  proved require identical(a.round.known, b.round.known), a.level == b.level
  claim result

  var luck_a = luck, luck_b = luck
  a.play_computer(edit luck_a)
  b.play_computer(edit luck_b)
  proof_only(
    a.round.known.latest().event == b.round.known.latest().event and identical(luck_a, luck_b)
  )
}

// An arrow counts the same before the computer's move as after it. So none is lost, and none
// changes that move, whether it finds the child, or the luck. A request for a tip lapses at the
// early arrow, so it's as if the late player had never asked.
pub fn an_early_arrow_is_as_good(game: Hiding, arrow: Direction, luck: Rng) -> ProofOnly<Bool> {
  claim result

  var early = copy game, early_luck = luck
  early.aim_at(arrow)
  early.play_computer(edit early_luck)

  var late = copy game, late_luck = luck
  late.tips.dismiss()
  late.play_computer(edit late_luck)
  late.aim_at(arrow)
  proof_only(identical(early, late) and identical(early_luck, late_luck))
}

// Whatever tips have been taken or asked for, the computer's move, or else confirming the same
// step, leaves the same round and the same luck.
pub fn tips_change_no_luck(
  take a: Hiding,
  take b: Hiding,
  luck: Rng,
  is_confirmed: Bool,
) -> ProofOnly<Bool> {
  proved require identical(a.round, b.round), a.level == b.level
  proved require if is_confirmed { a.aim == b.aim }
  claim result

  var luck_a = luck, luck_b = luck
  if is_confirmed {
    a.confirm(edit luck_a)
    b.confirm(edit luck_b)
  } else {
    a.play_computer(edit luck_a)
    b.play_computer(edit luck_b)
  }

  proof_only(identical(a.round, b.round) and identical(luck_a, luck_b))
}
