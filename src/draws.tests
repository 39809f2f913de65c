// Helpers that the generated tests draw their values with.
import random { Rng }

pub fn one_of<T: Copy>(edit rng: Rng, choices: [T]) -> T { choices[rng.below(choices.size)] }

// Most are the same, so that colors compete for screens.
pub fn any_mesh(edit rng: Rng) -> Int {
  if rng.below(4) == 0 { 230 } else { 110 }
}
