// Boldness is the one thing that a spiderling inherits.

// A spider of boldness 0 never leaves home, and one of 100 fears nothing.
pub type Boldness = Int where 0 <= it <= 100

pub const largest_mutation = 6

pub type Mutation = Int where -largest_mutation <= it <= largest_mutation

pub fn inherit(mother: Boldness, mutation: Mutation) -> Boldness {
  claim mother - 6 <= result <= mother + 6
  claim if 0 <= mother + mutation <= 100 { result == mother + mutation }

  (mother + mutation).clamp(0, 100)
}

expect inherit(50, -4) == 46
expect inherit(2, -6) == 0
expect inherit(97, 6) == 100
