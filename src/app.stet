// The whole state of the program, and how one stage leads to the next. It knows nothing about keys.
import random { Rng }
import ./choosing { Choosing }
import ./hiding { Hiding }
import ./level { Level }
import ./replay { Replay }
import ./round { Round }
import ./seeking { Seeking }

pub type Side = seeker | hider

pub fn Side.other(self) -> Side {
  if self is :seeker { :hider } else { :seeker }
}

// The player's results on one side of one level.
pub data Score { won: Int = 0, played: Int = 0 }

pub type Stage =
  | title
  | seeking(Seeking)
  | choosing(Choosing)
  | hiding(Hiding)
  | replay(Replay, Side)

pub type App {
  pub stage: Stage = :title,

  // This is changed only on the title screen, so it's also the level of the round or the replay.
  pub level: Level = :medium,
  pub shows_shading: Bool = true,
  pub shows_rules: Bool = false,

  // Each round has its own random numbers, so that how one is played doesn't change the next.
  pub rng: Rng,
  seed: u64,
  rounds_started: Int = 0,
  tally: Map<(Level, Side), Score> = Map(),
}

pub fn App.new(seed: u64) -> App { App { rng: random.new(seed), seed } }

pub fn App.start(edit self, side: Side) {
  @rng = random.stream(@seed, @rounds_started)
  @rounds_started += 1
  @stage = match side {
    :seeker => :seeking(Seeking.new(@level, edit @rng))
    :hider => :choosing(Choosing.new(@level, edit @rng))
  }
}

pub fn App.score(self, level: Level, side: Side) -> Score {
  @tally.get((level, side)) else Score {}
}

// Counts the round and moves on to its replay, if it has just ended.
pub fn App.replay_if_over(edit self) {
  claim match old @stage {
    :seeking(game) if game.round.is_over() =>
      @stage is :replay(shown, :seeker) and identical(shown.round, game.round)
    :hiding(game) if game.round.is_over() =>
      @stage is :replay(shown, :hider) and identical(shown.round, game.round)
    else => identical(self, old self)
  }

  match @stage {
    :seeking(game) if game.round.is_over() => @finish(game.round, :seeker)
    :hiding(game) if game.round.is_over() => @finish(game.round, :hider)
    else => {}
  }
}

fn App.finish(edit self, ended: Round, side: Side) {
  winner: Side = if ended.phase() is :found { :seeker } else { :hider }
  edit score = @tally.get_or_insert((@level, side), Score {})
  score.played += 1
  if side == winner { score.won += 1 }
  @stage = :replay(Replay.new(ended), side)
}
