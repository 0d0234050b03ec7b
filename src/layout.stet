// Describes the page around an image, and defines how wide that makes the image.
//
// A layout is a list of containers. The first is inside the screen, each of the others is inside
// the one before it, and the image fills the last.

import ./by_screen { ByScreen }

// CSS pixels, in hundredths, since gaps, breakpoints and zoomed screens needn't be whole.
pub type Pixels = Decimal(2)

// The markup writes a share of the screen to one part in a million, so on a much wider screen than
// this it could be out by a pixel.
const max_length: Pixels = 1_000_000

// A length that a caller gives.
pub type Px = Pixels where 0 <= it <= max_length

// A grid of `count` equal columns with a gap between each two, of which the content covers `span`.
pub data Columns { count: Int, gap: Px = 0, span: Int = 1 }
  where 1 <= span <= count and gaps_fit(count, gap)

// Gaps never shrink, so they have to add up to a Px, or the content could be wider than any Px.
pub fn gaps_fit(count: Int, gap: Px) -> Bool { (i128(count) - 1) * gap.units <= max_length.units }

// How the width of a container's content follows from the width around the container.
pub type Rule =
  | fill
  | padding(Px)  // on each of the two sides
  | beside(Px)   // the room that something else takes, such as a sidebar with its gap
  | max_width(Px)
  | min_width(Px)
  | fixed(Px)  // at 0, this hides all that's inside it
  | columns(Columns)

// One box around the image, whose rule may change at breakpoints.
pub type Container = ByScreen<Rule>

// The screen widths from `min` to `max`, including both.
pub data Screens { min: Px = 320, max: Px = 3840 } where min <= max

pub fn Screens.has(self, screen: Px) -> Bool { @min <= screen <= @max }

// Returns the media condition that these screens and all wider ones meet.
pub fn Screens.condition(self) -> Text { "(min-width: {@min.text().without_trailing_zeros()}px)" }

// Returns the narrow end of `screens`, up to just before the layout's next breakpoint.
pub fn before_next_breakpoint(layout: [Container], screens: Screens) -> Screens {
  claim result.min == screens.min and result.max <= screens.max
  claim every container in layout { container.is_steady(result) }

  var steady = screens
  for container in layout { steady = container.before_next_breakpoint(steady) }
  steady
}

// The rest is never built. It's the layout's meaning, which the claims about widths refer to.

// A fraction of hundredths of a pixel.
pub spec data Exact { numerator: Int, denominator: Int }

// The image's width on one screen, worked out from the outside in with no rounding.
pub spec fn described_width(layout: [Container], screen: Px) -> Exact {
  if has_container_fixed_at_zero(layout, screen) { return Exact { numerator: 0, denominator: 1 } }

  innermost = layout.last() else return Exact { numerator: screen.units, denominator: 1 }
  content_width(innermost.rule_at(screen), described_width(layout[..layout.size - 1], screen))
}

// Whether some container is fixed at 0. Content overflows one that's only squeezed to 0.
pub spec fn has_container_fixed_at_zero(layout: [Container], screen: Px) -> Bool {
  any container in layout { container.rule_at(screen) == :fixed(0) }
}

// Whether the image is at least a pixel wide on this screen.
pub spec fn is_at_least_a_pixel_wide(layout: [Container], screen: Px) -> Bool {
  width = described_width(layout, screen)
  width.numerator >= Px(1).units * width.denominator
}

pub spec fn content_width(rule: Rule, around: Exact) -> Exact {
  outer = around.numerator
  scale = around.denominator
  numerator = match rule {
    :fill => outer
    :padding(side) => max(0, outer - 2 * side.units * scale)
    :beside(other) => max(0, outer - other.units * scale)
    :max_width(limit) => min(outer, limit.units * scale)
    :min_width(limit) => max(outer, limit.units * scale)
    :fixed(width) => width.units * scale
    :columns(Columns { count, gap, span }) => {
      // As in a CSS grid, the columns can shrink to nothing, but the gaps can't.
      all_columns = max(0, outer - gap.units * scale * (count - 1))
      covered_gaps = gap.units * (scale * count) * (span - 1)
      return Exact { numerator: all_columns * span + covered_gaps, denominator: scale * count }
    }
  }

  Exact { numerator, denominator: scale }
}
