// How well a chamber was played.

// There are three stars for the fewest steps, two for up to half as many again, and one otherwise.
pub fn stars(steps: Int, par: Int) -> Int {
  claim 1 <= result <= 3
  claim (result == 3) == (steps <= par)
  claim if par >= 0 { (result >= 2) == (2 * steps <= 3 * par) }

  if steps <= par { return 3 }
  if steps <= two_star_limit(par) { 2 } else { 1 }
}

fn two_star_limit(par: Int) -> Int { par + par / 2 }

expect [11, 12, 16, 17].map(steps => stars(steps, 11)) == [3, 2, 2, 1]
