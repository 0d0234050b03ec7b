import ./crop { Crops }
import ./layout { Columns, Px }

const fixed: List<Container> = [Container(:fixed(100))]

// Returns each crop range's screens, and its region's width: 2000 for 1:1, 1600 for 4:5, 1000 for
// 1:2.
fn outline(
  crops: Crops,
  layout: [Container] = fixed,
  screens: Screens = Screens {},
) -> List<(Px, Px, Int)> {
  image = Image { name: "harbor", width: 3000, height: 2000, alt: "", formats: [:jpeg], crops }
  crop_ranges_of(image, layout, screens)
    .map(one => (one.screens.min, one.screens.max, Int(one.region.width)))
}

const three = Crops(:ratio(1, 1)).from(1000, :ratio(1, 2)).from(600, :ratio(4, 5))

test "each crop has the screens up to the next breakpoint" {
  expect outline(three) == [(1000, 3840, 1000), (600, 999.99, 1600), (320, 599.99, 2000)]
}

test "a crop that no supported screen reaches is left out" {
  expect outline(three, fixed, Screens { min: 600, max: 999.99 }) == [(600, 999.99, 1600)]
  expect outline(three, fixed, Screens { min: 599.99, max: 1000 })
    == [(1000, 1000, 1000), (600, 999.99, 1600), (599.99, 599.99, 2000)]
}

test "neighbors with the same region are one, however it's described" {
  expect outline(Crops(:whole).from(600, :ratio(3, 2))) == [(320, 3840, 3000)]
}

test "hidden screens join the nearest narrower crop range that shows the image" {
  expect outline(three, [Container(:fixed(100)).from(600, :fixed(0)).from(1000, :fill)])
    == [(1000, 3840, 1000), (320, 999.99, 2000)]
  expect outline(three, [Container(:fixed(100)).from(600, :fixed(0))]) == [(320, 3840, 2000)]
}

test "or else they join the nearest wider" {
  expect outline(three, [Container(:fixed(0)).from(600, :fill)])
    == [(1000, 3840, 1000), (320, 999.99, 1600)]
  expect outline(three, [Container(:fixed(0)).from(1000, :fill)]) == [(320, 3840, 1000)]
}

test "an image that's never visible has no crop range, however many crops it has" {
  crops = each(three, Crops(:whole), Crops(:whole).from(600, :ratio(3, 2)))
  expect outline(crops, [Container(:fixed(0))]).is_empty()
}

test "one screen that shows the image keeps its crop range" {
  expect outline(three, [Container(:fixed(0)).from(599.99, :fixed(0.01))]).size == 3
  expect outline(three, [Container(:beside(599.98))]).size == 3
  expect outline(three, [Container(:beside(599.99))]).size == 2
}

test "the same region on both sides of a hidden crop range is one crop range" {
  layout = [Container(:fixed(100)).from(600, :fixed(0)).from(1000, :fill)]
  expect outline(three.from(1000, :ratio(1, 1)), layout) == [(320, 3840, 2000)]
}

test "a hidden crop range joins the narrower one, even if the wider has its region" {
  layout = [Container(:fixed(100)).from(600, :fixed(0)).from(1000, :fill)]
  expect outline(three.from(1000, :ratio(4, 5)), layout)
    == [(1000, 3840, 1600), (320, 999.99, 2000)]
}

test "a sliver that's rounded away when hidden screens join it is left out too" {
  layout = [Container(:beside(30_000)), Container(:columns(Columns { count: 3 }))]
  crops = Crops(:whole).from(30_000.02, :ratio(1, 1)).from(30_000.03, :ratio(4, 5))
  expect Sizes(layout, Screens { min: 30_000.02, max: 30_000.02 }).is_ever_above_zero()
  expect not Sizes(layout, Screens { max: 30_000.02 }).is_ever_above_zero()
  expect outline(crops, layout, Screens { max: 40_000 }) == [(320, 40_000, 1600)]
}
