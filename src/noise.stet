// Discrete Laplace noise, by the sampler of Canonne, Kamath and Steinke ("The Discrete Gaussian for
// Differential Privacy", 2020). It uses only integers, because a float's rounding can give away the
// count that it was added to.
import ./epsilon { Cost }

const units_in_one = 1_000

// Returns n with a probability proportional to exp(-epsilon * |n|). Adding or removing a row
// changes a count by at most 1, so this much noise makes it epsilon-differentially private.
pub fn draw(epsilon: Cost) -> Int uses Random {
  loop {
    size = geometric() / epsilon.units
    if Random.below(2) == 0 { return size }

    // Zero would otherwise come up twice as often as it should, once for each sign.
    if size > 0 { return -size }
  }
}

// Returns n, from 0 up, with a probability proportional to exp(-n / units_in_one).
fn geometric() -> Int {
  var fraction = Random.below(units_in_one)
  while not survives(fraction) { fraction = Random.below(units_in_one) }
  var wholes = 0
  while survives(units_in_one) { wholes += 1 }
  wholes * units_in_one + fraction
}

// Returns true with a probability of exp(-units / units_in_one).
fn survives(units: Int) -> Bool {
  require 0 <= units <= units_in_one

  var round = 1
  while Random.below(units_in_one * round) < units { round += 1 }
  round % 2 == 1
}
