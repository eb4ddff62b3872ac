import ./samples { frame_at, plan_of, square }

fn plan_with(photos: [Photo]) -> Plan {
  Plan { ..plan_of(square(0, 0, 10), 1, []), photos: copy photos }
}

fn photo(name: Str, line: Size, east: Int) -> Photo {
  Photo { name, line, frame: frame_at(east, 0, 100) }
}

fn names(photos: [Photo]) -> Text {
  find(plan_with(photos)).map(place => place.photo.name).join(" ")
}

test "places divide the way to the next photograph in four, and keep the heading" {
  plan = plan_of(square(0, 0, 10), 1, [frame_at(-4, 8, 100, 30), frame_at(4, -8, 112, 30)])
  expect find(plan).map(place => place.photo) == [
    Photo { name: "p1a", line: 0, frame: frame_at(-2, 4, 103, 30) },
    Photo { name: "p1b", line: 0, frame: frame_at(0, 0, 106, 30) },
    Photo { name: "p1c", line: 0, frame: frame_at(2, -4, 109, 30) },
  ]
}

test "there are no places between lines, or on a line with one photograph" {
  expect names([]) == ""
  expect names([photo("A", 0, 0), photo("B", 1, 8), photo("C", 1, 16), photo("D", 3, 24)])
    == "Ba Bb Bc"
}

test "there are none between two photographs with the same east and north" {
  above = Photo { name: "B", line: 0, frame: frame_at(0, 0, 200) }
  expect names([photo("A", 0, 0), above, photo("C", 0, 8)]) == "Ba Bb Bc"
}

test "a name that's taken, on any line, gets a + until it's free" {
  expect names([photo("A", 0, 0), photo("Ab", 0, 8), photo("Ab+", 1, 0), photo("Aba", 2, 0)])
    == "Aa Ab++ Ac"
}

test "a place is rounded to a micrometer, and a half goes up" {
  expect Step.all.map(step => between(0, 1, step)) == [0, 1, 1]
  expect Step.all.map(step => between(0, -1, step)) == [0, 0, -1]
}

test "places are found between any two frames" (from: Frame, to: Frame) {
  places = find(plan_of(square(0, 0, 10), 1, [from, to]))
  expect places.size == if from.position == to.position { 0 } else { 3 }
}
