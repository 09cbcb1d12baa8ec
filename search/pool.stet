// A ring's spokes in a k-d tree for each label, from which they can be taken out and put back.
// Spokes are named by their positions in the ring.

import sorted
import ../geometry/motion { Vector }
import ../geometry/ring { Spoke }

pub type Pool { nodes: List<Node>, roots: Map<Text, Int> }

type Node {
  place: Vector,
  is_present: Bool = true,
  parent: Int? = none,
  children: [Int?; 2] = [none, none],

  // The corners of the box around this subtree, and how many of its spokes are present.
  low: Vector,
  high: Vector,
  present_count: Int = 1,
}

type Nearest { at: Int?, distance_squared: F64 }

pub fn Pool.new(spokes: [Spoke]) -> Pool {
  var by_label = Map<Text, List<Int>>()
  for at, spoke in spokes { by_label.get_or_insert(spoke.label, []).push(at) }

  nodes = spokes.map(spoke => Node { place: spoke.offset, low: spoke.offset, high: spoke.offset })
  var pool = Pool { nodes, roots: Map() }
  for label, edit members in by_label { pool.roots[label] = pool.link(edit members, none) }

  pool
}

// Makes a balanced tree of one or more nodes, and returns its root.
fn Pool.link(edit self, edit members: [Int], parent: Int?) -> Int {
  var low = @nodes[members[0]].place, high = low
  for at in members {
    low = low.min(@nodes[at].place)
    high = high.max(@nodes[at].place)
  }

  axis = (high - low).dominant_axis()
  half = members.size / 2
  sorted.select_nth(edit members, half, (a, b) => {
    @nodes[a].place.component(axis) < @nodes[b].place.component(axis)
  })

  root = members[half]
  var node = Node { place: @nodes[root].place, parent, low, high, present_count: members.size }

  // allow(may-not-terminate): Each half is smaller than the whole.
  if half > 0 { node.children[0] = @link(edit members[..half], root) }
  if half + 1 < members.size { node.children[1] = @link(edit members[half + 1..], root) }
  @nodes[root] = node
  root
}

pub fn Pool.take_out(edit self, at: Int) { @set_present(at, false) }

pub fn Pool.put_back(edit self, at: Int) { @set_present(at, true) }

fn Pool.set_present(edit self, at: Int, is_present: Bool) {
  require @nodes[at].is_present != is_present

  @nodes[at].is_present = is_present
  var next: Int? = at
  while next is some(above) {
    @nodes[above].present_count += if is_present { 1 } else { -1 }
    next = @nodes[above].parent
  }
}

// The nearest spoke with this label that's present and ends less than `reach` from `place`.
pub fn Pool.nearest(self, label: Str, place: Vector, reach: F64) -> Int? {
  var best = [Nearest { at: none, distance_squared: reach * reach }]
  @improve(try @roots.get(label), place, edit best)
  best[0].at
}

// The `count` nearest spokes with this label that are present, or all of them, nearest first.
pub fn Pool.nearest_few(self, label: Str, place: Vector, count: Int) -> List<Int> {
  var best = List.filled(count, Nearest { at: none, distance_squared: F64.infinity() })
  @improve(@roots.get(label) else return [], place, edit best)
  best.filter_map(one => one.at)
}

// `best` is in order of distance, and a nearer spoke pushes its last one out.
fn Pool.improve(self, at: Int, place: Vector, edit best: [Nearest]) {
  node = @nodes[at]
  distance_squared = (node.place - place).length_squared()
  if node.is_present and distance_squared < best[best.size - 1].distance_squared {
    var rank = best.size - 1
    while rank > 0 and distance_squared < best[rank - 1].distance_squared {
      best[rank] = best[rank - 1]
      rank -= 1
    }

    best[rank] = Nearest { at, distance_squared }
  }

  bounds = [@least_squared(node.children[0], place), @least_squared(node.children[1], place)]
  nearer = if bounds[1] < bounds[0] { 1 } else { 0 }
  for side in [nearer, 1 - nearer] {
    if bounds[side] < best[best.size - 1].distance_squared and node.children[side] is some(child) {
      // allow(may-not-terminate): It goes down a balanced tree.
      @improve(child, place, edit best)
    }
  }
}

// Every spoke with this label that's present and ends less than `reach` from `place`.
pub fn Pool.all_near(self, label: Str, place: Vector, reach: F64) -> List<Int> {
  var found = List<Int>(), pending: List<Int?> = [@roots.get(label)]
  while pending.pop() is some(subtree) {
    if subtree is some(at) and @least_squared(at, place) < reach * reach {
      node = @nodes[at]
      if node.is_present and (node.place - place).length_squared() < reach * reach {
        found.push(at)
      }

      pending.extend(node.children)
    }
  }

  found
}

// No spoke that's present in the subtree has a smaller squared distance from `place` than this.
fn Pool.least_squared(self, subtree: Int?, place: Vector) -> F64 {
  node = @nodes[subtree else return F64.infinity()]
  if node.present_count == 0 { return F64.infinity() }
  (place.max(node.low).min(node.high) - place).length_squared()
}
