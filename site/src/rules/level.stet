// How hard a puzzle is, and what kinds of gossip make it so.

// `holes` is how many of the tally sheet's nine numbers the goat has eaten.
pub table Level | title: Str | holes: Size | head_to_heads: Size | eats_names: Bool {
  easy          | "Easy"     | 2           | 2                   | false
  tricky        | "Tricky"   | 3           | 3                   | false
  stubborn      | "Stubborn" | 5           | 3                   | false
  ravenous      | "Ravenous" | 2           | 3                   | true
}

// The kinds of gossip, and how often the setter reaches for each one at each level.
pub table Topic | easy: F64 | tricky: F64 | stubborn: F64 | ravenous: F64 {
  whole_ballot  | 3.0       | 0.3         | 0.0           | 0.0
  place         | 6.0       | 3.0         | 1.0           | 2.0
  order         | 2.0       | 3.0         | 3.0           | 3.0
  aside         | 0.0       | 0.5         | 1.0           | 1.0
  pile          | 1.0       | 2.0         | 2.0           | 1.0
  close_link    | 4.0       | 5.0         | 6.0           | 6.0
  loose_link    | 0.5       | 2.0         | 4.0           | 3.0
  lane          | 0.0       | 0.7         | 1.5           | 1.5
}

pub fn Topic.weight(self, level: Level) -> F64 {
  match level {
    :easy => @easy
    :tricky => @tricky
    :stubborn => @stubborn
    :ravenous => @ravenous
  }
}
