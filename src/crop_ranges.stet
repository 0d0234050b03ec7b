// Divides the supported screens among an image's crops.

import ./image { Image }
import ./layout { Container, Px, Screens, is_at_least_a_pixel_wide }
import ./region { Region }
import ./sizes { Sizes }

// Some screens that show one region of the source, and the widths that the markup declares on them.
pub data CropRange { screens: Screens, region: Region, sizes: Sizes }

// Returns the crop ranges that need elements of their own, widest screens first. Each shows the
// image, so there are none if it's never visible.
pub fn crop_ranges_of(image: Image, layout: [Container], screens: Screens) -> List<CropRange> {
  proved require image.has_usable_crops()
  claim result.size == 0 or cover_exactly(result, screens)
  claim are_inside(result, image) and neighbors_differ(result)
  claim have_own_sizes(result, layout) and every one in result { one.sizes.is_ever_above_zero() }

  // A screen that shows the image is in a crop range with the region that was asked for there.
  claim every screen: Px {
    if screens.has(screen) and is_at_least_a_pixel_wide(layout, screen) {
      serve(result, image, screen)
    }
  }

  // With no breakpoint among the screens there's one crop range, unless none shows the image.
  claim if image.crops.is_steady(screens) {
    result.size == (if Sizes(layout, screens).is_ever_above_zero() { 1 } else { 0 })
      and every one in result { image.asks_for(one.region, screens.min) }
  }

  // This repeats because a crop range's sizes depend on its ends. A sliver of the image that was
  // declared as 0.01px may round to nothing once other screens have joined it.
  var crop_ranges = split_at_breakpoints(image, layout, screens)
  while need_joining(crop_ranges) {
    decreases crop_ranges.size

    // Joining leaves no screen out, unless nothing is left to join it to.
    invariant crop_ranges.size == 0 or cover_exactly(crop_ranges, screens)
    invariant are_inside(crop_ranges, image) and have_own_sizes(crop_ranges, layout)
    invariant every screen: Px {
      if screens.has(screen) and is_at_least_a_pixel_wide(layout, screen) {
        serve(crop_ranges, image, screen)
      }
    }

    invariant if image.crops.is_steady(screens) {
      (crop_ranges.size == 1
          or crop_ranges.size == 0 and not Sizes(layout, screens).is_ever_above_zero())
        and every one in crop_ranges { image.asks_for(one.region, screens.min) }
    }

    shown = crop_ranges.filter(one => one.sizes.is_ever_above_zero())
    prove every one in crop_ranges {
      every screen: Px {
        if one.screens.has(screen) and is_at_least_a_pixel_wide(layout, screen) {
          one.sizes.is_ever_above_zero()
        }
      }
    }

    prove every screen: Px {
      if screens.has(screen) and is_at_least_a_pixel_wide(layout, screen) {
        serve(shown, image, screen)
      }
    }

    // The prover takes most of a minute to see this by itself.
    proof kept_ones_descend(crop_ranges, one => one.sizes.is_ever_above_zero(), screens)
    crop_ranges = joined(shown, layout, screens)
  }

  crop_ranges
}

// Returns a crop range for each crop that one of the screens reaches, widest first.
fn split_at_breakpoints(image: Image, layout: [Container], screens: Screens) -> List<CropRange> {
  proved require image.has_usable_crops()
  claim cover_exactly(result, screens)
    and are_inside(result, image)
    and have_own_sizes(result, layout)
  claim every screen: Px {
    if screens.has(screen) { serve(result, image, screen) }
  }

  claim if image.crops.is_steady(screens) { result.size == 1 }

  var found: List<CropRange> = [first_crop_range(image, layout, screens)]
  var reached = found[0].screens.max
  while reached < screens.max {
    decreases screens.max.units - reached.units
    invariant found.size > 0 and found[found.size - 1].screens.max == reached
    invariant are_unbroken(found.reversed(), screens) and found[0].screens.min == screens.min
    invariant have_own_sizes(found, layout)
    invariant every screen: Px {
      if screens.min <= screen <= reached { serve(found, image, screen) }
    }

    next = first_crop_range(image, layout, Screens { min: reached + 0.01, max: screens.max })
    reached = next.screens.max
    found.push(next)
  }

  found.reverse()
  found
}

// Returns the narrow end of `screens`, up to the crop's next breakpoint.
fn first_crop_range(image: Image, layout: [Container], screens: Screens) -> CropRange {
  proved require image.has_usable_crops()
  claim result.screens.min == screens.min and result.screens.max <= screens.max
  claim if image.crops.is_steady(screens) { result.screens == screens }
  claim result.region.is_inside(image.width, image.height) and have_own_sizes([result], layout)
  claim every screen: Px {
    if result.screens.has(screen) { image.asks_for(result.region, screen) }
  }

  steady = image.crops.before_next_breakpoint(screens)
  CropRange { screens: steady, region: image.region_at(screens.min), sizes: Sizes(layout, steady) }
}

// Whether some crop range never shows the image, or has the same region as its neighbor.
fn need_joining(crop_ranges: [CropRange]) -> Bool {
  claim result
    == not (neighbors_differ(crop_ranges)
      and every one in crop_ranges { one.sizes.is_ever_above_zero() })

  for at, one in crop_ranges {
    if not one.sizes.is_ever_above_zero() { return true }
    if at > 0 and one.region == crop_ranges[at - 1].region { return true }
  }

  false
}

// Stretches each crop range up to the next wider one, and the narrowest down as well, so that they
// cover the screens. Neighbors with the same region become one.
fn joined(shown: [CropRange], layout: [Container], screens: Screens) -> List<CropRange> {
  proved require descend(shown, screens)
  claim result.size <= shown.size and (result.size == 0 or cover_exactly(result, screens))
  claim neighbors_differ(result) and (result.size < shown.size or neighbors_differ(shown))
  claim have_own_sizes(result, layout)
  claim every after in result {
    any one in shown { one.region == after.region }
  }

  claim every one in shown {
    any after in result { after.covers(one) }
  }

  var done = List<CropRange>()
  for at, one in shown {
    invariant are_unbroken(done, screens) and neighbors_differ(done)
    invariant done.size < at or neighbors_differ(shown[..min(at + 1, shown.size)])
    invariant if done.last() is some(wider) {
      done[0].screens.max == screens.max
        and if at < shown.size {
          wider.region != shown[at].region and shown[at].screens.max < wider.screens.min
        } else {
          wider.screens.min == screens.min
        }
    }

    // Each one so far is covered, or is waiting for a narrower neighbor with its region.
    invariant every earlier in shown[..at] {
      (any after in done { after.covers(earlier) })
        or at < shown.size
          and earlier.region == shown[at].region
          and if done.last() is some(wider) { earlier.screens.max < wider.screens.min }
    }

    if shown.get(at + 1) is some(narrower) and narrower.region == one.region { continue }

    stretched = Screens {
      min: if at == shown.size - 1 { screens.min } else { one.screens.min },
      max: if done.last() is some(wider) { wider.screens.min - 0.01 } else { screens.max },
    }

    done.push(CropRange { screens: stretched, region: one.region, sizes: Sizes(layout, stretched) })
  }

  done
}

// Whether the crop ranges are among the screens, widest first, with no overlap.
spec fn descend(crop_ranges: [CropRange], screens: Screens) -> Bool {
  every at, one in crop_ranges {
    screens.has(one.screens.min)
      and screens.has(one.screens.max)
      and every earlier in 0..at { one.screens.max < crop_ranges[earlier].screens.min }
  }
}

spec fn are_unbroken(crop_ranges: [CropRange], screens: Screens) -> Bool {
  descend(crop_ranges, screens) and every at in 1..crop_ranges.size {
    crop_ranges[at].screens.max.units + 1 == crop_ranges[at - 1].screens.min.units
  }
}

// Whether each of the screens, and no other, is in exactly one crop range.
pub spec fn cover_exactly(crop_ranges: [CropRange], screens: Screens) -> Bool {
  crop_ranges.size > 0
    and crop_ranges[0].screens.max == screens.max
    and crop_ranges[crop_ranges.size - 1].screens.min == screens.min
    and are_unbroken(crop_ranges, screens)
}

spec fn are_inside(crop_ranges: [CropRange], image: Image) -> Bool {
  every one in crop_ranges { one.region.is_inside(image.width, image.height) }
}

// Whether each has the sizes that it would if its screens were the supported ones.
spec fn have_own_sizes(crop_ranges: [CropRange], layout: [Container]) -> Bool {
  every one in crop_ranges {
    one.sizes == Sizes(layout, one.screens) and one.sizes.follows(layout, one.screens)
  }
}

spec fn neighbors_differ(crop_ranges: [CropRange]) -> Bool {
  every at in 1..crop_ranges.size { crop_ranges[at].region != crop_ranges[at - 1].region }
}

spec fn serve(crop_ranges: [CropRange], image: Image, screen: Px) -> Bool {
  any one in crop_ranges {
    one.screens.has(screen) and image.asks_for(one.region, screen)
  }
}

spec fn CropRange.covers(self, other: CropRange) -> Bool {
  @region == other.region
    and @screens.min <= other.screens.min
    and other.screens.max <= @screens.max
}

proof fn kept_ones_descend(all: [CropRange], is_kept: fn(CropRange) -> Bool, screens: Screens) {
  require descend(all, screens)
  claim descend(all.filter(is_kept), screens)
}
