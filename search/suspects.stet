// A *suspect* is a pair that fitted badly in one shift. Each of its ends is likely to fit badly in
// other shifts too. Looking at those first keeps one flaw in either of two very regular shapes from
// costing a pass over the points for every shift.

import ./shifts { Pair, Shift }

// The latest suspects, up to `capacity` of them.
pub type Suspects { capacity: Int, pairs: List<Pair> = [] }

pub fn Suspects.new(capacity: Int) -> Suspects { Suspects { capacity } }

pub fn Suspects.add(edit self, pair: Pair) {
  @pairs.push(pair)
  if @pairs.size > @capacity { _ = @pairs.remove(0) }
}

pub fn Suspects.latest(self) -> Pair? { @pairs.last() }

// The pairs of a shift that share an end with a suspect.
pub fn Suspects.pairs_in(self, shift: Shift) -> List<Pair> {
  @pairs.map(pair => shift.pair_from(pair.source))
    + @pairs.map(pair => shift.pair_onto(pair.target))
}

// Whether any of those pairs is bad. This is quicker than listing them.
pub fn Suspects.rule_out(self, shift: Shift, is_bad: fn(Pair) -> Bool) -> Bool {
  @pairs.any(pair => is_bad(shift.pair_onto(pair.target)) or is_bad(shift.pair_from(pair.source)))
}
