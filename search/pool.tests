import random { Rng }
import vectors { vec2 }

// A small grid gives plenty of duplicates and ties.
fn grid_place(edit rng: Rng) -> Vector { vec2(F64(rng.below(8)), F64(rng.below(8))) }

test "a pool agrees with a plain scan as spokes come and go" (seed: u32) {
  var rng = random.new(seed), spokes = List<Spoke>()
  for index in 0..1 + rng.below(80) {
    label = if rng.chance(0.3) { "pin" } else { "" }
    spokes.push(Spoke { index, label, offset: grid_place(edit rng), radius: 0.0, angle: 0.0 })
  }

  var pool = Pool(spokes), is_present = List.filled(spokes.size, true)
  for _ in 0..100 {
    toggled = rng.below(spokes.size)
    if is_present[toggled] { pool.take_out(toggled) } else { pool.put_back(toggled) }
    is_present[toggled] = not is_present[toggled]

    label = ["", "pin", "unused"][rng.below(3)]
    place = grid_place(edit rng)
    reach = F64(rng.below(6))
    distances = spokes.map(spoke => (spoke.offset - place).length())
    near = List
      .filled_by(spokes.size, at => at)
      .filter(at => is_present[at] and spokes[at].label == label and distances[at] < reach)

    expect pool.all_near(label, place, reach).sorted() == near
    if pool.nearest(label, place, reach) is some(nearest) {
      expect near.has(nearest) and near.all(at => distances[nearest] <= distances[at])
    } else {
      expect near.is_empty()
    }

    count = 1 + rng.below(12)
    few = pool.nearest_few(label, place, count)
    all = pool.all_near(label, place, 99.0)
    expect Set.of(few).size == few.size and few.all(at => all.has(at))
    expect few.map(at => distances[at]) == all.map(at => distances[at]).sorted().first_items(count)
  }
}
