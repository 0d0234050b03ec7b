import ./layout { Container, Screens }
import ./model { Block, layout_of }

fn widths_for(layout: [Container], source_width: Side, ladder: Ladder = Ladder {}) -> List<Side> {
  ladder.widths(Sizes(layout), source_width)
}

test "an image of a fixed size gets one file for each density" {
  avatar = [Container(:fixed(48))]
  expect widths_for(avatar, 1000) == [48, 96]
  expect widths_for(avatar, 1000, Ladder { densities: [3, 1, 1.5, 3] }) == [48, 72, 144]
}

test "a file is never short by a fraction of a pixel" {
  expect widths_for([Container(:fixed(333.33))], 1000) == [334, 667]
  expect widths_for([Container(:fixed(48.01))], 1000) == [49, 97]
  expect widths_for([Container(:fixed(101))], 1000, Ladder { densities: [1.1, 3] }) == [112, 303]
  expect widths_for([Container(:fixed(0.01))], 1000) == [1]
}

test "a fluid image gets steps from its narrowest width to its widest" {
  expect widths_for([Container(:max_width(720))], 4000) == [375, 469, 587, 735, 920, 1151, 1440]
}

test "the source is the widest file, however much more is needed" {
  expect widths_for([], 500) == [399, 500]
  expect widths_for([], 100) == [100]
  expect widths_for([], 1) == [1]
}

test "widths that no screen shows are skipped" {
  expect widths_for([Container(:fixed(40)).from(900, :fixed(600))], 4000) == [40, 80, 600, 1200]
}

test "screens that hide the image need one pixel, unless they all do" {
  expect widths_for([Container(:fixed(0)).from(900, :fixed(300))], 4000) == [1, 300, 600]
  expect widths_for([Container(:fixed(0))], 4000).is_empty()
}

test "a hidden screen's need is rounded, or served by a wider file, as any other is" {
  layout = [Container(:fixed(0)).from(900, :fixed(2))]
  expect widths_for(layout, 4000, Ladder { densities: [1], spare_percent: 100 }) == [2]
  expect widths_for(layout, 4000, Ladder { densities: [4], spare_percent: 100, step: 2 }) == [2, 8]
}

test "with nothing to spare, every width gets its own file" {
  exact = Ladder { densities: [1], spare_percent: 0 }
  expect widths_for([Container(:max_width(323))], 4000, exact) == [320, 321, 322, 323]
}

test "a need is rounded up to the step, unless it's a multiple already" {
  expect widths_for([Container(:fixed(300))], 3000, Ladder { step: 100 }) == [300, 600]
  expect widths_for([Container(:fixed(333.33))], 3000, Ladder { step: 50 }) == [350, 700]
}

test "the rounded file decides the next" {
  layout = [Container(:fixed(390))]
  expect widths_for(layout, 3000, Ladder { densities: [1, 1.2] }) == [468]
  expect widths_for(layout, 3000, Ladder { densities: [1, 1.2], step: 100 }) == [400, 500]
}

test "rounding stops at the source's width" {
  expect widths_for([Container(:fixed(555))], 1130, Ladder { step: 50 }) == [600, 1130]
  expect widths_for([], 499, Ladder { step: 100 }) == [400, 499]
  expect widths_for([], 1, Ladder { step: 10_000 }) == [1]

  // The multiple, 2,147,490,000, is more than any side can be.
  dense = Ladder { densities: [1_000_000], step: 10_000 }
  expect widths_for([], Side(0x7fff_ffff), dense).last() == 0x7fff_ffff
}

test "a need stays as it is if rounding would leave too much to spare" {
  ladder = Ladder { step: 100 }
  expect widths_for([Container(:fixed(48))], 3000, ladder) == [48, 100]
  expect widths_for([Container(:fixed(48))], 70, ladder) == [48, 70]
  expect widths_for([Container(:fixed(320))], 3000, ladder) == [400, 700]
  expect widths_for([Container(:fixed(319))], 3000, ladder) == [319, 700]
  expect widths_for([Container(:fixed(360))], 3000, Ladder { step: 10_000 }) == [360, 720]

  exact = Ladder { densities: [1], spare_percent: 0, step: 2 }
  expect widths_for([Container(:max_width(323))], 4000, exact) == [320, 321, 322, 323]
}

test "with no end to spare, one file serves every screen" {
  lavish = Ladder { spare_percent: 1 << 56, step: 10_000 }
  expect widths_for([], 30_000, lavish) == [10_000]
}

test "a step is from 1 to 10,000" {
  expect WidthStep.of(each(1, 10_000)) is not none and WidthStep.of(each(-1, 0, 10_001)) is none
}

type SourceWidth = Int where 1 <= it <= 3000

// Returns every width that some screen needs at a density of 1 or 2, widest first.
fn searched_needs(sizes: Sizes, source_width: Side) -> List<Int> {
  // At twice the density, a quarter of a pixel can't skip a width.
  var needed = Set<Int>()
  for range in sizes.ranges {
    for units in range.screens.min.units..range.screens.max.units + 25 by 25 {
      screen = min(Px.units(units), range.screens.max)
      needed.extend(
        [1, 2].map(density => range.width.device_pixels(screen, Density(density), source_width))
      )
    }
  }

  if needed.all(width => width == 0) { return [] }
  needed.map(width => max(1, width)).sorted().reversed()
}

test "the ladder is as short as a search of every screen finds" (
  page: List<Block>,
  source_width: SourceWidth,
  spare_percent: u8,
) {
  sizes = Sizes(layout_of(page), Screens { min: 320, max: 420 })
  var expected = List<Int>()
  for width in searched_needs(sizes, source_width) {
    is_served = expected.any(file => file * 100 <= width * (100 + Int(spare_percent)))
    if not is_served { expected.push(width) }
  }

  expect Ladder { spare_percent }.widths(sizes, source_width) == expected.reversed()
}

test "with a step, the ladder is what rounding each need in turn gives" (
  page: List<Block>,
  source_width: SourceWidth,
  spare_percent: u8,
  any_step: WidthStep,
) {
  step = each(any_step, 7, 50, 100)
  sizes = Sizes(layout_of(page), Screens { min: 320, max: 420 })
  var expected = List<Int>()
  for need in searched_needs(sizes, source_width) {
    allowed = need * (100 + Int(spare_percent)) / 100
    if expected.any(file => file <= allowed) { continue }

    var width = need
    while width % step != 0 and width < source_width { width += 1 }
    expected.push(if width <= allowed { width } else { need })
  }

  expect Ladder { spare_percent, step }.widths(sizes, source_width) == expected.reversed()
}
