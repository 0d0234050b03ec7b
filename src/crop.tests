import ./model { numbers_of }

fn picked(crop: Crop, width: Side, height: Side, focus: Point? = none) -> (Int, Int, Int, Int) {
  numbers_of(crop.region(width, height, focus))
}

test "a ratio picks the largest region of its shape, in the center" {
  expect picked(:ratio(4, 5), 3000, 2000) == (700, 0, 1600, 2000)
  expect picked(:ratio(2, 1), 3000, 2000) == (0, 250, 3000, 1500)
  expect picked(each(Crop.ratio(3, 2), :ratio(9000, 6000), :whole), 3000, 2000)
    == (0, 0, 3000, 2000)
}

test "a ratio's other side is rounded to the nearest pixel, halves up, and is at least 1" {
  expect picked(:ratio(16, 9), 3000, 2000) == (0, 156, 3000, 1688)
  expect picked(:ratio(9, 16), 2000, 3000) == (156, 0, 1688, 3000)
  expect picked(:ratio(3, 1), 100, 100) == (0, 33, 100, 33)
  expect picked(:ratio(10_000, 1), 3000, 2000) == (0, 999, 3000, 1)
  expect picked(:ratio(1, 10_000), 3000, 2000) == (1499, 0, 1, 2000)
}

test "a ratio is centered on the focus, and moved just enough to lie inside" {
  expect picked(:ratio(1, 1), 3000, 2000, Point { x: 1200, y: 300 }) == (200, 0, 2000, 2000)
  expect picked(:ratio(1, 1), 3000, 2000, Point { x: 2900, y: 300 }) == (1000, 0, 2000, 2000)
  expect picked(:ratio(1, 1), 3000, 2000, Point { x: 3000, y: 2000 }) == (1000, 0, 2000, 2000)
  expect picked(:ratio(1, 1), 3000, 2000, Point { x: 0, y: 0 }) == (0, 0, 2000, 2000)
  expect picked(:ratio(1, 1), 2000, 3000, Point { x: 300, y: 1200 }) == (0, 200, 2000, 2000)
}

test "the left and top are rounded down, from a center that may be half a pixel" {
  expect picked(:ratio(1, 1), 3001, 2000) == (500, 0, 2000, 2000)
  expect picked(:ratio(1, 1), 3001, 2001) == (500, 0, 2001, 2001)
  expect picked(:ratio(1, 1), 3001, 2001, Point { x: 1500, y: 0 }) == (499, 0, 2001, 2001)
}

test "a rectangle ignores the focus" {
  exact = Rectangle { left: 100, top: 50, width: 500, height: 400 }
  expect picked(:rectangle(exact), 3000, 2000, Point { x: 2900, y: 300 }) == (100, 50, 500, 400)
}

test "a rectangle can reach each edge, and can't pass one or be empty" {
  all = Rectangle { left: 0, top: 0, width: 3000, height: 2000 }
  expect all.is_inside(3000, 2000)

  wrong = each(-1, 3001, Int.min_value(), Int.max_value())
  expect not each(
    Rectangle { ..all, left: each(1, wrong) },
    Rectangle { ..all, top: each(1, wrong) },
    Rectangle { ..all, width: each(0, wrong) },
    Rectangle { ..all, height: each(0, 2001, wrong) },
  ).is_inside(3000, 2000)
}
