// Derives a `sizes` attribute from a layout.

import ./curve { Curve, Range }
import ./layout {
  Container, Px, Screens, before_next_breakpoint, described_width, has_container_fixed_at_zero,
}

// An image's width on each range of screens, widest screens first. Its text is a `sizes` attribute.
pub type Sizes { pub readonly ranges: List<Range> }

pub fn Sizes.new(layout: [Container], screens: Screens = Screens {}) -> Sizes {
  // On every supported screen, the width that a browser reads is within a pixel of the layout's.
  claim result.follows(layout, screens)

  // Where a container hides the image, it's exactly 0.
  claim every range in result.ranges { is_zero_where_hidden(range, layout) }

  // No condition is hidden: each one is the first match on some supported screen.
  claim every at, range in result.ranges {
    screens.has(range.screens.min) and first_match(result.ranges, range.screens.min) == at
  }

  var ranges: List<Range> = [first_range(layout, screens)]
  while ranges[0].screens.max < screens.max {
    decreases screens.max.units - ranges[0].screens.max.units
    invariant ranges.size > 0 and ranges[ranges.size - 1].screens.min == screens.min
    invariant is_unbroken(ranges)
    invariant every range in ranges {
      is_accurate(range, layout)
        and is_zero_where_hidden(range, layout)
        and screens.has(range.screens.min)
        and screens.has(range.screens.max)
    }

    next = first_range(layout, Screens { min: ranges[0].screens.max + 0.01, max: screens.max })
    if next.width == ranges[0].width {
      ranges[0].screens.max = next.screens.max
    } else {
      ranges.insert(0, next)
    }
  }

  Sizes { ranges }
}

// Returns the narrow end of `screens`, up to the first breakpoint or bend.
fn first_range(layout: [Container], screens: Screens) -> Range {
  claim result.screens.min == screens.min and result.screens.max <= screens.max
  claim is_accurate(result, layout) and is_zero_where_hidden(result, layout)

  steady = before_next_breakpoint(layout, screens)
  Curve(layout, steady).first_range(steady)
}

// Whether the declared width is above 0 on some screen. It never falls within a range.
internal fn Sizes.is_ever_above_zero(self) -> Bool {
  claim result == any range in @ranges { range.width.parts_at(range.screens.max) > 0 }

  @ranges.any(range => range.width.device_pixels(range.screens.max, 1, 1) > 0)
}

pub Sizes is Shown {
  fn text(self) -> Text {
    var attribute = ""
    for at, range in @ranges {
      if at < @ranges.size - 1 {
        attribute.add("{range.screens.condition()} {range.width}, ")
      } else {
        attribute.add("{range.width}")
      }
    }

    attribute
  }
}

// The position of the condition that a browser goes by.
pub spec fn first_match(ranges: [Range], screen: Px) -> Int? {
  ranges.find_where(range => range.screens.min <= screen)
}

// Whether the width that a browser reads on each of the screens is within a pixel of the layout's.
pub spec fn Sizes.follows(self, layout: [Container], screens: Screens) -> Bool {
  every screen: Px {
    if screens.has(screen) {
      first_match(@ranges, screen) is some(at)
        and @ranges[at].screens.has(screen)
        and @ranges[at].width.is_within_a_pixel(screen, described_width(layout, screen))
    }
  }
}

spec fn is_accurate(range: Range, layout: [Container]) -> Bool {
  every screen: Px {
    if range.screens.has(screen) {
      range.width.is_within_a_pixel(screen, described_width(layout, screen))
    }
  }
}

spec fn is_zero_where_hidden(range: Range, layout: [Container]) -> Bool {
  every screen: Px {
    if range.screens.has(screen) and has_container_fixed_at_zero(layout, screen) {
      range.width.vw == 0 and range.width.px == 0
    }
  }
}

// Whether the ranges descend, with no overlap and no screen left out between them.
spec fn is_unbroken(ranges: [Range]) -> Bool {
  every at in 1..ranges.size {
    ranges[at].screens.max.units + 1 == ranges[at - 1].screens.min.units
      and every earlier in 0..at { ranges[at].screens.max < ranges[earlier].screens.min }
  }
}
