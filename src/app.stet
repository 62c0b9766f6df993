// The whole state of the program, and how one stage leads to the next. It knows nothing about keys.
import random { Rng }
import ./hiding { Choosing, Hiding }
import ./seeking { Seeking }

pub type Side = seeker | hider
pub type Stage = menu | seeking(Seeking) | choosing(Choosing) | hiding(Hiding)

pub data App { stage: Stage = :menu, rng: Rng, shows_shading: Bool = true }

pub fn App.new(seed: u64) -> App { App { rng: random.new(seed) } }

pub fn App.start(edit self, side: Side) {
  @stage = match side {
    :seeker => :seeking(Seeking.new(edit @rng))
    :hider => :choosing(Choosing.new(edit @rng))
  }
}
