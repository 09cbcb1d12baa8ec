import math { pi }
import ./overlay { about_origin }

test "a corner matters more than a wobble, and a straight run not at all" {
  line = [Point(0, 0), Point(1, 0), Point(2, 0), Point(2, 0), Point(2.1, 1), Point(2, 2)]
  expect by_importance(line) == [3, 4]
}

test "a line that doubles back keeps its turning points" {
  expect by_importance([Point(0, 0), Point(6, 0), Point(4, 0), Point(9, 0)]).sorted() == [1, 2]
}

fn Motif.drawings(self, budget: Int) -> List<List<Point>> {
  @choices(budget).map(chosen => @drawing(chosen))
}

test "a drawing keeps to its budget, and keeps every landmark" {
  steps: List<Motion> = [Motion.identity(), about_origin(false, pi)]
  var oblong = Motif {
    points: [Point(2, 0), Point(2, 1), Point(0, 1)],
    fold: about_origin(true, pi),
    steps,
  }

  expect oblong.drawings(4).has([Point(2, 1), Point(-2, 1), Point(-2, -1), Point(2, -1)])

  oblong.points[0].label = "pin"
  budget = each(0..10)
  drawings = oblong.drawings(budget)
  expect drawings.is_empty() == (budget < 2)
  expect drawings.all(one => one.size <= budget and one.count(point => point.is_landmark()) == 2)
}

test "a spike on a mirror line leaves one vertex when its tip is dropped" {
  spiked = Motif {
    points: [Point(3, 0), Point(2, 0), Point(0, 1), Point(0, 4)],
    fold: about_origin(true, pi),
    steps: [Motion.identity(), about_origin(false, pi)],
  }

  expect spiked.drawing_without_twins([1, 2], 0.0)
    == [Point(2, 0), Point(0, 1), Point(-2, 0), Point(0, -1)]
}

test "twins give way to a landmark, on either side of it and from the next sector" {
  pin = Point(1, 0, "pin")
  stroke = Motif {
    points: [Point(1, 0.01), pin, Point(1, 0.02), Point(-1, 0.01), Point(-1, -0.01)],
    fold: none,
    steps: [Motion.identity(), about_origin(false, pi)],
  }

  expect stroke.drawing_without_twins([0, 1, 2, 3], 0.1) == [pin, Point(-1, 0, "pin")]
  expect stroke.drawing_without_twins([0, 2, 3], 5.0).size == 1
}
