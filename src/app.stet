// The whole state of the program. It knows nothing about keys.
import random { Rng }
import ./seeking { Seeking }

pub data App { game: Seeking, rng: Rng, shows_shading: Bool = true }

pub fn App.new(seed: u64) -> App {
  var rng = random.new(seed)
  game = Seeking.new(edit rng)
  App { game, rng }
}
