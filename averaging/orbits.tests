fn rotation(partners: [Int]) -> Generator {
  Generator { element: Element { steps: 1, is_mirrored: false }, partners }
}

fn reflection(partners: [Int]) -> Generator {
  Generator { element: Element { steps: 0, is_mirrored: true }, partners }
}

fn averages(order: Int, generators: [Generator], places: [(F64, F64)]) -> List<(F64, F64)> {
  offsets = places.map(((x, y)) => vec2(x, y))
  Action { order, generators }.average(offsets).map(v => (v.x.round_to(12), v.y.round_to(12)))
}

test "a mirror meets a pair halfway, and pulls a lone point onto its line" {
  found = averages(1, [reflection([1, 0, 2])], [(1.0, 2.0), (1.2, -2.4), (5.0, 0.3)])
  expect found == [(1.1, 2.2), (1.1, -2.2), (5.0, 0.0)]
}

test "a rotation evens out a cycle, and pulls a lone point to the center" {
  places = [(1.4, 0.0), (0.0, 1.0), (-1.0, -0.8), (0.0, -1.0), (0.1, 0.1)]
  found = averages(4, [rotation([1, 2, 3, 0, 4])], places)
  expect found == [(1.1, 0.2), (-0.2, 1.1), (-1.1, -0.2), (0.2, -1.1), (0.0, 0.0)]
}

test "a rotation and a mirror are satisfied together" {
  places = [(1.8, 1.0), (-1.0, 1.0), (-1.0, -1.0), (1.0, -1.0)]
  found = averages(4, [rotation([1, 2, 3, 0]), reflection([3, 2, 1, 0])], places)
  expect found == [(1.1, 1.1), (-1.1, 1.1), (-1.1, -1.1), (1.1, -1.1)]
}
