// Replaces a loose pairing with the one whose squared misses add up to the least.
//
// Along a dense curve, a loose pairing can slide every point a few places past its true partner. No
// swap of two partners undoes that, since the whole curve has to slide back at once.

import ../geometry/motion { Vector }
import ../geometry/ring { Spoke }
import ./pool { Pool }
import ./shuffle

// A source chooses among its own partner and this many targets, so the work for each doesn't grow
// with the number that are within the tolerance.
const choices = 12

// A target that a source could have, and its squared miss.
type Offer { target: Int, cost: F64 }

// The cheapest pairing of the sources that have been added so far, by the Hungarian method. Each
// has the offer whose cost and price add up to the least, and `paid` is that sum.
type Market {
  offers: List<List<Offer>>,
  partners: List<Int>,
  paid: List<F64>,

  // These are by target. `best_bids` is blank except while a source is being added.
  prices: List<F64>,
  owners: List<Int?>,
  best_bids: List<Bid?>,
}

// `source` could take `target`, as the last of a chain of sources that each take the next one's
// partner. `extra` is what the chain would add to the total that's paid.
type Bid { source: Int, target: Int, extra: F64 }

// Source i lies at `places[i]`, and has the label of its partner, `targets[partners[i]]`.
pub fn pairing(places: [Vector], targets: [Spoke], partners: [Int]) -> List<Int> {
  pool = Pool(targets)
  cheapest(List.filled_by(places.size, source => {
    var near = pool.nearest_few(targets[partners[source]].label, places[source], choices)
    near.push_unique(partners[source])
    near.map(target => Offer {
      target,
      cost: (targets[target].offset - places[source]).length_squared(),
    })
  }))
}

// There has to be some way to give each source its own target.
fn cheapest(take offers: List<List<Offer>>) -> List<Int> {
  size = offers.size
  var market = Market {
    offers,
    partners: List.filled(size, 0),
    paid: List.filled(size, 0.0),
    prices: List.filled(size, 0.0),
    owners: List<Int?>.filled(size, none),
    best_bids: List<Bid?>.filled(size, none),
  }

  // Going along a curve would push each shortage of targets ahead of it, and the chains that make
  // room would get ever longer.
  for source in shuffle.indexes(size) { market.add(source) }

  market.partners
}

fn Market.add(edit self, source: Int) {
  var bids = Heap<Bid>(), settled = List<Bid>()
  @make_bids(source, 0.0, edit bids)

  // This is Dijkstra's search, for the cheapest chain that ends at a target with no owner.
  loop {
    bid = bids.pop(is_cheaper) else panic("the offers hold a pairing")
    if @best_bids[bid.target] != bid { continue }

    settled.push(bid)
    owner = @owners[bid.target] else break
    @make_bids(owner, bid.extra, edit bids)
  }

  winner = settled[settled.size - 1]
  @paid[source] = winner.extra
  for bid in settled {
    @prices[bid.target] += winner.extra - bid.extra
    if @owners[bid.target] is some(owner) { @paid[owner] += winner.extra - bid.extra }
  }

  @hand_back(winner.target, source)
  for bid in settled + bids.into_list() { @best_bids[bid.target] = none }
}

fn is_cheaper(a: Bid, b: Bid) -> Bool { a.extra < b.extra }

fn Market.make_bids(edit self, source: Int, so_far: F64, edit bids: Heap<Bid>) {
  for at in 0..@offers[source].size {
    Offer { target, cost } = @offers[source][at]

    // Only rounding can make the step negative, and then a chain could go round in a circle.
    extra = so_far + max(cost + @prices[target] - @paid[source], 0.0)
    if extra < (@best_bids[target]?.extra else F64.infinity()) {
      bid = Bid { source, target, extra }
      @best_bids[target] = bid
      bids.push(bid, is_cheaper)
    }
  }
}

// Gives each source in the chain from `first` the target that it bid for.
fn Market.hand_back(edit self, last_target: Int, first: Int) {
  var target = last_target
  loop {
    source = @best_bids[target]?.source else panic("each target in a chain has a bid")
    @owners[target] = source
    target = replace(edit @partners[source], target)
    if source == first { return }
  }
}
