import ./browser { read_sizes }
import ./layout { Columns, Pixels, Rule }
import ./model { Block, laid_out_width, layout_of }

fn grid(count: Int, gap: Px = 0, span: Int = 1) -> Rule { :columns(Columns { count, gap, span }) }

test "an image with nothing around it fills the screen" { expect Sizes([]).text() == "100vw" }

test "a maximum width adds a condition where it starts to apply" {
  expect Sizes([Container(:padding(16)), Container(:max_width(720))]).text()
    == "(min-width: 752px) 720px, calc(100vw - 32px)"
  expect Sizes([Container(grid(4, span: 3)), Container(:max_width(700))]).text()
    == "(min-width: 933.34px) 700px, 75vw"
}

test "nested grids multiply" {
  layout = [Container(:fill).from(900, grid(12, 30, span: 8)), Container(grid(2, 10))]
  expect Sizes(layout).text() == "(min-width: 900px) calc(33.3333vw - 10px), calc(50vw - 5px)"
}

test "a breakpoint that doesn't change the image adds no condition" {
  expect Sizes([Container(:fill).from(600, grid(2)), Container(:fixed(48))]).text() == "48px"
}

test "a breakpoint outside the supported screens adds no condition" {
  layout = [Container(:fill).from(200, grid(2)).from(5000, grid(4))]
  expect Sizes(layout).text() == "50vw"
  expect Sizes(layout, Screens { min: 0, max: 6000 }).text()
    == "(min-width: 5000px) 25vw, (min-width: 200px) 50vw, 100vw"
}

test "a range can be a single screen" {
  layout = [Container(:fill).from(800, grid(2))]
  expect Sizes(layout, Screens { min: 800, max: 800 }).text() == "400px"
  expect Sizes(layout, Screens { max: 800 }).text() == "(min-width: 800px) 400px, 100vw"
}

test "an image that's squeezed out has no width" {
  expect Sizes([Container(:beside(400))]).text() == "(min-width: 400px) calc(100vw - 400px), 0px"
}

test "any container can hide the image" {
  hidden_on_phones = Container(:fixed(0)).from(900, :fill)
  expect Sizes([Container(:fixed(48)), hidden_on_phones]).text() == "(min-width: 900px) 48px, 0px"
  expect Sizes([hidden_on_phones, Container(:fixed(48))]).text() == "(min-width: 900px) 48px, 0px"
}

test "nothing around or inside a hidden container gives the image a width" (
  outside: List<Container>,
  inside: List<Container>,
  rule: Rule,
  screen: Px,
) {
  layout = outside + [Container(rule).from(screen, :fixed(0))] + inside
  attribute = Sizes(layout, Screens { min: 0, max: 1_000_000 }).text()
  expect read_sizes(attribute, each(F64(screen), 1_000_000.0)).1 == 0.0
}

test "rounding doesn't build up, however deep the nesting" {
  // 0.999 to the power of 500 is 0.6063789…
  expect Sizes(List.filled(500, Container(grid(1000, span: 999)))).text() == "60.6379vw"
}

fn expect_accurate(page: [Block], screens: Screens, extra_screen: Px) {
  sizes = Sizes(layout_of(page), screens)
  attribute = sizes.text()

  var edges: List<Px> = [screens.min, screens.max, extra_screen]
  for range in sizes.ranges { edges.push(range.screens.min) }
  for block in page { edges.extend(block.queries.map(query => query.0)) }

  for edge in edges {
    for nudge in [-100, -1, 0, 1, 100] {
      screen = edge + Pixels.units(nudge)
      if screen < screens.min or screen > screens.max { continue }
      (_, declared) = read_sizes(attribute, F64(screen))
      expect (declared - laid_out_width(page, screen)).abs() < 1.0
    }
  }
}

test "the attribute's text agrees with the model" (
  page: List<Block>,
  screens: Screens,
  screen: Px,
) {
  expect_accurate(page, Screens {}, screen)
  expect_accurate(page, screens, screen)
}

test "a browser reaches every entry in the text" (layout: List<Container>, screens: Screens) {
  sizes = Sizes(layout, screens)
  attribute = sizes.text()
  expect attribute.split(',').count() == sizes.ranges.size
  for at, range in sizes.ranges { expect read_sizes(attribute, F64(range.screens.min)).0 == at }
}

test "a browser reads each range's own length, up to both of its ends" (
  layout: List<Container>,
  screens: Screens,
) {
  sizes = Sizes(layout, screens)
  attribute = sizes.text()
  for at, range in sizes.ranges {
    for screen in [F64(range.screens.min), F64(range.screens.max)] {
      expect read_sizes(attribute, screen) == (at, read_sizes(range.width.text(), screen).1)
    }
  }
}
