// The claim that no two boxes overlap is only as good as this.
test "two boxes may touch on any side, but not overlap" {
  first = Label {
    hue: :tide,
    text: "a",
    center: Point { x: 5.0, y: 7.0 },
    width: 60.0,
    height: 10.0,
  }

  (x, y, is_clear) =
    each((40.0, 0.0, true), (0.0, 20.0, true), (39.9, 19.9, false), (0.0, 0.0, false))
  center = Point { x: 5.0 + x * each(1.0, -1.0), y: 7.0 + y * each(1.0, -1.0) }
  second = Label { ..first, center, width: 20.0, height: 30.0 }
  expect first.is_clear_of(second) == is_clear and second.is_clear_of(first) == is_clear
}

test "a box may touch a disc on any side, but not overlap it" {
  label = Label {
    hue: :tide,
    text: "a",
    center: Point { x: 5.0, y: 7.0 },
    width: 60.0,
    height: 10.0,
  }

  (x, y, is_clear) =
    each((44.0, 0.0, true), (0.0, 19.0, true), (43.9, 18.9, false), (0.0, 0.0, false))
  expect label.is_clear_of_disc(Point {
    x: 5.0 + x * each(1.0, -1.0),
    y: 7.0 + y * each(1.0, -1.0),
  }) == is_clear
}
