// Divides the supported screens among an image's crops.

import ./crop { Region }
import ./image { Image }
import ./layout { Container, Px, Screens, is_shown }
import ./sizes { Sizes }

// Some screens, and the region of the source that they show.
pub data Cut { screens: Screens, region: Region }

// Returns the ranges that need elements of their own, widest screens first. If the image is never
// visible there are none, or there's one that gets no files.
pub fn cuts_of(image: Image, layout: [Container], screens: Screens) -> List<Cut> {
  proved require image.has_usable_crops()
  claim result.size == 0 or divide(result, screens)
  claim are_inside(result, image) and neighbors_differ(result)
  claim result.size <= 1 or every cut in result { Sizes(layout, cut.screens).is_visible() }

  // A screen that shows the image is in a range with the region that was asked for there.
  claim every screen: Px {
    if screens.has(screen) and is_shown(layout, screen) { serve(result, image, screen) }
  }

  // With no breakpoint among the screens, there's one range.
  claim if image.crops.is_steady(screens) {
    result.size == 1 and image.asks_for(result[0].region, screens.min)
  }

  // This repeats because a range's sizes depend on its ends. A sliver of the image that was
  // declared as 0.01px may round to nothing once other screens have joined it.
  var cuts = divided(image, screens)
  while cuts.size > 1 {
    decreases cuts.size
    invariant cuts.size == 0 or divide(cuts, screens)
    invariant are_inside(cuts, image)
    invariant every screen: Px {
      if screens.has(screen) and is_shown(layout, screen) { serve(cuts, image, screen) }
    }

    invariant if image.crops.is_steady(screens) {
      cuts.size == 1 and image.asks_for(cuts[0].region, screens.min)
    }

    shown = cuts.filter(cut => Sizes(layout, cut.screens).is_visible())
    prove every cut in cuts {
      every screen: Px {
        if cut.screens.has(screen) and is_shown(layout, screen) {
          Sizes(layout, cut.screens).is_visible()
        }
      }
    }

    prove every screen: Px {
      if screens.has(screen) and is_shown(layout, screen) { serve(shown, image, screen) }
    }

    // The prover takes most of a minute to see this by itself.
    proof kept_cuts_descend(cuts, cut => Sizes(layout, cut.screens).is_visible(), screens)
    fewer = joined(shown, screens)
    if fewer.size == cuts.size { break }
    cuts = fewer
  }

  cuts
}

// Returns a cut for each crop that one of the screens reaches, widest first.
fn divided(image: Image, screens: Screens) -> List<Cut> {
  proved require image.has_usable_crops()
  claim divide(result, screens) and are_inside(result, image)
  claim every screen: Px {
    if screens.has(screen) { serve(result, image, screen) }
  }

  claim if image.crops.is_steady(screens) { result.size == 1 }

  var cuts: List<Cut> = [first_cut(image, screens)]
  while cuts[0].screens.max < screens.max {
    decreases screens.max.units - cuts[0].screens.max.units
    invariant are_unbroken(cuts, screens) and cuts[cuts.size - 1].screens.min == screens.min
    invariant every screen: Px {
      if screens.min <= screen <= cuts[0].screens.max { serve(cuts, image, screen) }
    }

    cuts.insert(0, first_cut(image, Screens { min: cuts[0].screens.max + 0.01, max: screens.max }))
  }

  cuts
}

// Returns the narrow end of `screens`, up to the crop's next breakpoint.
fn first_cut(image: Image, screens: Screens) -> Cut {
  proved require image.has_usable_crops()
  claim result.screens.min == screens.min and result.screens.max <= screens.max
  claim if image.crops.is_steady(screens) { result.screens == screens }
  claim result.region.is_inside(image.width, image.height)
  claim every screen: Px {
    if result.screens.has(screen) { image.asks_for(result.region, screen) }
  }

  Cut { screens: image.crops.before_next_breakpoint(screens), region: image.region_at(screens.min) }
}

// Stretches each cut up to the next wider one, and the narrowest down as well, so that they cover
// the screens. Neighbors with the same region become one.
fn joined(shown: [Cut], screens: Screens) -> List<Cut> {
  proved require descend(shown, screens)
  claim result.size <= shown.size and (result.size == 0 or divide(result, screens))
  claim neighbors_differ(result) and (result.size < shown.size or neighbors_differ(shown))
  claim every cut in result {
    any part in shown { part.region == cut.region }
  }

  claim every part in shown {
    any cut in result { cut.covers(part) }
  }

  var cuts = List<Cut>()
  for at, cut in shown {
    invariant are_unbroken(cuts, screens) and neighbors_differ(cuts)
    invariant cuts.size < at or neighbors_differ(shown[..at])
    invariant if at > 0 {
      cuts[0].screens.max == screens.max
        and cuts[cuts.size - 1].region == shown[at - 1].region
        and cuts[cuts.size - 1].screens.min
          == if at == shown.size { screens.min } else { shown[at - 1].screens.min }
    }

    invariant every part in shown[..at] {
      any done in cuts { done.covers(part) }
    }

    min = if at == shown.size - 1 { screens.min } else { cut.screens.min }
    if edit cuts.last() is some(wider) and wider.region == cut.region {
      wider.screens.min = min
    } else {
      max = if at == 0 { screens.max } else { shown[at - 1].screens.min - 0.01 }
      cuts.push(Cut { screens: Screens { min, max }, region: cut.region })
    }
  }

  cuts
}

// Whether the cuts are among the screens, widest first, with no overlap.
spec fn descend(cuts: [Cut], screens: Screens) -> Bool {
  every at, cut in cuts {
    screens.has(cut.screens.min)
      and screens.has(cut.screens.max)
      and every earlier in 0..at { cut.screens.max < cuts[earlier].screens.min }
  }
}

spec fn are_unbroken(cuts: [Cut], screens: Screens) -> Bool {
  descend(cuts, screens) and every at in 1..cuts.size {
    cuts[at].screens.max.units + 1 == cuts[at - 1].screens.min.units
  }
}

// Whether each of the screens, and no other, is in exactly one cut.
pub spec fn divide(cuts: [Cut], screens: Screens) -> Bool {
  cuts.size > 0
    and cuts[0].screens.max == screens.max
    and cuts[cuts.size - 1].screens.min == screens.min
    and are_unbroken(cuts, screens)
}

spec fn are_inside(cuts: [Cut], image: Image) -> Bool {
  every cut in cuts { cut.region.is_inside(image.width, image.height) }
}

spec fn neighbors_differ(cuts: [Cut]) -> Bool {
  every at in 1..cuts.size { cuts[at].region != cuts[at - 1].region }
}

spec fn serve(cuts: [Cut], image: Image, screen: Px) -> Bool {
  any cut in cuts {
    cut.screens.has(screen) and image.asks_for(cut.region, screen)
  }
}

spec fn Cut.covers(self, part: Cut) -> Bool {
  @region == part.region and @screens.min <= part.screens.min and part.screens.max <= @screens.max
}

proof fn kept_cuts_descend(cuts: [Cut], is_kept: fn(Cut) -> Bool, screens: Screens) {
  require descend(cuts, screens)
  claim descend(cuts.filter(is_kept), screens)
}
