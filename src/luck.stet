// All chance comes from the job's seed. Each day and each rivet has a generator to itself, so that
// changing one rivet's story doesn't reshuffle the others.
import random

pub type Occasion = survey | day(Int) | rivet(Int)

pub fn of(seed: Int, occasion: Occasion) -> random.Rng {
  random.stream(seed, match occasion {
    :survey => 0
    :day(day) => 2 * day + 1
    :rivet(number) => 2 * number
  })
}
