// How well the computer plays. A lower level is Hard with lapses.
import random { Rng }

// Each column is the percentage of turns with that lapse. They were tuned by test/levels.stet.
// - A careless child steps without a thought for what could uncover it.
// - An aimless seeker makes any move at all.
// - A shortsighted seeker looks only for a child who keeps still, and doesn't plan ahead.
pub table Level | title: Str | careless: Int | aimless: Int | shortsighted: Int {
  easy          | "Easy"     | 100           | 22           | 100
  medium        | "Medium"   | 33            | 0            | 73
  hard          | "Hard"     | 0             | 0            | 0
}

// These stop at each end.
pub fn Level.easier(self) -> Level {
  if self is :hard { :medium } else { :easy }
}

pub fn Level.harder(self) -> Level {
  if self is :easy { :medium } else { :hard }
}

// Says whether a lapse happens this turn. One that never does draws no number. Drawing one anyway
// would shift the rest of a seed's luck, and so change its rounds.
pub fn lapses(percentage: Int, edit rng: Rng) -> Bool {
  percentage > 0 and rng.below(100) < percentage
}
