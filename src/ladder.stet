// Chooses the widths of the files to offer.

import ./curve { Range }
import ./layout { Px }
import ./length { Density, Length }
import ./region { Side, longest_side }
import ./sizes { Sizes }

// The pixels between one round file width and the next.
pub type WidthStep = Int where 1 <= it <= 10_000

// What the files have to provide.
pub data Ladder {
  densities: List<Density> = [1, 2],  // the kinds of screen that get a sharp image
  spare_percent: Size = 25,           // how much wider than it needs a screen's file may be
  step: WidthStep = 1,                // what widths are multiples of, wherever they can be
} where densities.size > 0

// The file widths that a range would ideally have, at one density. A screen that hides
// the image may still fetch a file, so it needs one pixel.
data Need { least: Side, most: Side }

// Returns the widths to offer, narrowest first. There are none if the image is never visible.
pub fn Ladder.widths(self, sizes: Sizes, source_width: Side) -> List<Side> {
  claim @is_fit_for(result, sizes, source_width, longest_side)

  // There's a file if the declared width is above 0 on any screen.
  claim every range in sizes.ranges {
    every screen: Px {
      if range.screens.has(screen) and range.width.parts_at(screen) > 0 { result.size > 0 }
    }
  }

  if not sizes.is_ever_above_zero() { return [] }

  // No format is involved, so only the source's width limits the rounding.
  @widths_within(sizes, source_width, max_width: longest_side)
}

// Returns the widths to offer of a region. No need is rounded up to more than `max_width`.
//
// It rounds up the widest need, and then each time the widest that the last file is too wide for.
// With a step of 1, no shorter list would serve them all.
internal fn Ladder.widths_within(
  self,
  sizes: Sizes,
  region_width: Side,
  max_width: Size,
) -> List<Side> {
  proved require sizes.is_ever_above_zero()
  claim @is_fit_for(result, sizes, region_width, max_width)

  // Whatever the step, a file is over the maximum only if a screen needs one that is.
  claim (every width in result { width <= max_width })
    == needs_at_most(max_width, sizes, @densities, region_width)

  needs = @needs(sizes, region_width)
  var widths = List<Side>(), limit: Size = region_width
  while widest_need(needs, limit) is some(need) {
    decreases limit
    invariant limit <= region_width and every offered in widths { offered <= region_width }
    invariant if needs_at_most(max_width, sizes, @densities, region_width) {
      every offered in widths { offered <= max_width }
    }

    invariant widths.size == 0 or @is_too_wide_for(widths[widths.size - 1], limit)
    invariant every needed in limit + 1..=region_width {
      if is_needed(needs, needed) { @serves(widths, needed) }
    }

    width = @rounded(need, region_width, max_width)
    widths.push(width)
    limit = @least_served_by(width) - 1
  }

  widths.reverse()
  prove every range in sizes.ranges {
    every density in @densities { @serves_range(widths, range, density, region_width) }
  } by {
    serving_needs_serves_screens(self, widths, needs, range, density, region_width)
  }

  proof serving_screens_suits_them(self, widths, sizes, region_width)
  widths
}

// Returns the width of the file for a need: the next multiple of the step, or the region's width if
// that's less. If that would be wasteful, or over `max_width`, the need stays as it is.
fn Ladder.rounded(self, need: Side, region_width: Side, max_width: Size) -> Side {
  proved require need <= region_width
  claim need <= result <= region_width and result < need + @step
  claim not @is_too_wide_for(result, need) and @is_round_enough(result, region_width, max_width)
  claim result <= max(need, max_width)

  if @step == 1 { return need }  // This saves two divisions for each file.

  width = Side(min(need.round_up(@step), region_width))
  if width <= max_width and need >= @least_served_by(width) { width } else { need }
}

// Returns the narrowest need that a file isn't too wide for.
fn Ladder.least_served_by(self, width: Side) -> Side {
  claim result <= width
  claim every needed: Size { @is_too_wide_for(width, needed) == (needed < result) }

  (width * 100).ceil_div(100 + @spare_percent)
}

fn Ladder.needs(self, sizes: Sizes, region_width: Side) -> List<Need> {
  claim every range in sizes.ranges {
    every density in @densities {
      any need in result { need.covers(range, density, region_width) }
    }
  }

  claim every limit: Int {
    if needs_at_most(limit, sizes, @densities, region_width) {
      every need in result { need.most <= limit }
    }
  }

  var needs = List<Need>()
  for range in sizes.ranges {
    for density in @densities { needs.push(Need(range, density, region_width)) }
  }

  needs
}

fn Need.new(range: Range, density: Density, region_width: Side) -> Need {
  claim result.covers(range, density, region_width)
  claim result.most == ideal_width(range, range.screens.max, density, region_width)

  Need {
    least: max(1, range.width.device_pixels(range.screens.min, density, region_width)),
    most: max(1, range.width.device_pixels(range.screens.max, density, region_width)),
  }
}

// Returns the greatest width up to `limit` that some screen needs.
fn widest_need(needs: [Need], limit: Size) -> Side? {
  require limit <= longest_side
  claim if result is some(width) {
    width <= limit and any need in needs { width <= need.most }
  }

  claim every needed in 1..=limit {
    if is_needed(needs, needed) { result is some(width) and needed <= width }
  }

  var widest = 0
  for need in needs {
    if need.least <= limit { widest = max(widest, min(need.most, limit)) }
  }

  if widest == 0 { none } else { widest }
}

// The rest is never built. It says what a ladder's widths have to be.

// What's promised of the widths that are offered of a region.
spec fn Ladder.is_fit_for(
  self,
  widths: [Side],
  sizes: Sizes,
  region_width: Int,
  max_width: Int,
) -> Bool {
  // They ascend to no more than the region's width. Only an image that never shows has none.
  (widths.size > 0) == sizes.is_ever_above_zero()
    and (every width in widths { width <= region_width })
    and (every at in 1..widths.size { widths[at - 1] < widths[at] })
    // Each is a multiple of the step, wherever it can be.
    and (every width in widths { @is_round_enough(width, region_width, max_width) })
    // A file is less than a step above a need that the next is too wide for.
    and (every at in 1..widths.size { @is_too_wide_for(widths[at], widths[at - 1] - @step + 1) })
    // Every screen has a file that serves it, and the one that a browser takes suits it.
    and (widths.size == 0 or every range in sizes.ranges {
      every density in @densities { @serves_range(widths, range, density, region_width) }
    })
    and @suits_every_screen(widths, sizes, region_width)
}

// Whether a browser takes the file of this width, even for a hidden image. It takes the narrowest
// that's at least the declared width times its density, or else the widest.
pub spec fn is_taken(
  width: Int,
  widths: [Side],
  declared: Length,
  screen: Px,
  density: Density,
) -> Bool {
  if declared.is_covered_by(width, screen, density) {
    every other in widths {
      other >= width or not declared.is_covered_by(other, screen, density)
    }
  } else {
    every other in widths { other <= width }
  }
}

// Whether a file is sharp, as far as the source allows, and has no more to spare than is allowed
// over the narrowest width that would be. For a crop, the source is its region.
pub spec fn Ladder.suits(
  self,
  width: Int,
  declared: Length,
  screen: Px,
  density: Density,
  source_width: Int,
) -> Bool {
  (declared.is_covered_by(width, screen, density) or width == source_width) and every sharp: Side {
    not (declared.is_covered_by(sharp, screen, density) and @is_too_wide_for(width, sharp))
  }
}

spec fn Ladder.suits_every_screen(self, widths: [Side], sizes: Sizes, region_width: Int) -> Bool {
  every range in sizes.ranges {
    every density in @densities {
      every screen: Px {
        every width in widths {
          if range.screens.has(screen) and is_taken(width, widths, range.width, screen, density) {
            @suits(width, range.width, screen, density, region_width)
          }
        }
      }
    }
  }
}

// Whether a width is a multiple of the step or the source's own, or else neither the next multiple
// nor the source's width could take its place, without too much to spare or passing `max_width`.
// For a crop, the source is its region.
pub spec fn Ladder.is_round_enough(self, width: Int, source_width: Int, max_width: Int) -> Bool {
  next = width - width % @step + @step
  width % @step == 0
    or width == source_width
    or (@is_too_wide_for(next, width) or next > max_width)
      and (@is_too_wide_for(source_width, width) or source_width > max_width)
}

// Whether no screen needs a wider file than `limit`. A range's widest screen needs the most.
spec fn needs_at_most(limit: Int, sizes: Sizes, densities: [Density], region_width: Int) -> Bool {
  every range in sizes.ranges {
    every density in densities {
      ideal_width(range, range.screens.max, density, region_width) <= limit
    }
  }
}

spec fn is_needed(needs: [Need], width: Int) -> Bool {
  any need in needs { need.least <= width <= need.most }
}

// The file width that's just sharp on a screen, or the region's if that's less. It's at least 1.
pub spec fn ideal_width(range: Range, screen: Px, density: Density, region_width: Int) -> Int {
  max(1, min(range.width.device_pixels_at(screen, density), region_width))
}

spec fn Need.covers(self, range: Range, density: Density, region_width: Int) -> Bool {
  every screen: Px {
    if range.screens.has(screen) {
      @least <= ideal_width(range, screen, density, region_width) <= @most
    }
  }
}

// Whether one of the widths is enough, with no more to spare than is allowed.
spec fn Ladder.serves(self, widths: [Side], needed: Int) -> Bool {
  any width in widths { needed <= width and not @is_too_wide_for(width, needed) }
}

spec fn Ladder.serves_range(
  self,
  widths: [Side],
  range: Range,
  density: Density,
  region_width: Int,
) -> Bool {
  every screen: Px {
    needed = ideal_width(range, screen, density, region_width)
    if range.screens.has(screen) { @serves(widths, needed) }
  }
}

spec fn Ladder.is_too_wide_for(self, width: Int, needed: Int) -> Bool {
  width * 100 > needed * (100 + @spare_percent)
}

proof fn serving_needs_serves_screens(
  ladder: Ladder,
  widths: [Side],
  needs: [Need],
  range: Range,
  density: Density,
  region_width: Side,
) {
  require any need in needs { need.covers(range, density, region_width) }
  require every needed in 1..=region_width {
    if is_needed(needs, needed) { ladder.serves(widths, needed) }
  }

  claim ladder.serves_range(widths, range, density, region_width)
}

proof fn serving_screens_suits_them(
  ladder: Ladder,
  widths: [Side],
  sizes: Sizes,
  region_width: Side,
) {
  require every width in widths { width <= region_width }
  require every range in sizes.ranges {
    every density in ladder.densities { ladder.serves_range(widths, range, density, region_width) }
  }

  claim ladder.suits_every_screen(widths, sizes, region_width)
}
