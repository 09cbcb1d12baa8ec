// A random order that's the same on every run, so that answers don't vary.

import random

// The numbers from 0 up to `count`, shuffled.
pub fn indexes(count: Int) -> List<Int> {
  var order = List.filled_by(count, at => at), rng = random.new(0)
  rng.shuffle(edit order)
  order
}
