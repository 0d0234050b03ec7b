import /src/crop { Rectangle }

test "a screen gets the crop of the widest breakpoint that it reaches, and of two, the later" {
  crops = Crops(:ratio(1, 1)).from(1000, :ratio(2, 1)).from(600, :ratio(4, 5)).from(600, :whole)
  image = Image { ..harbor, crops, focus: Point { x: 0, y: 0 } }
  expect image.region_at(599.99) == Region { left: 0, top: 0, width: 2000, height: 2000 }
  expect image.region_at(each(600, 999.99)) == harbor.whole_source()
  expect image.region_at(1000) == Region { left: 0, top: 0, width: 3000, height: 1500 }
}

test "a focus can be on an edge, and not past one" {
  expect Image {
    ..harbor,
    focus: Point { x: each(0, 3000), y: each(0, 2000) },
  }.check_crops() succeeds

  (x, y) = each((3001, 0), (-1, 0), (0, 2001), (0, -1), (Int.max_value(), Int.min_value()))
  focus = Point { x, y }
  expect Image { ..harbor, focus }.check_crops() fails :focus_outside_source(refused)
    and refused == focus
}

test "a rectangle outside the source is refused, even if another crop replaces it" {
  outside = Rectangle { left: 2501, top: 0, width: 500, height: 400 }
  crops = each(
    Crops(:rectangle(outside)).from(0, :whole),
    Crops(:whole).from(600, :rectangle(outside)).from(600, :whole),
  )

  expect Image { ..harbor, crops }.check_crops() fails :rectangle_outside_source(refused)
    and refused == outside
}
