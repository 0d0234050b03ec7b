// Divides the supported screens among an image's crops.

import ./crop { Region }
import ./image { Image }
import ./layout { Container, Screens }
import ./sizes { Sizes }

// Some screens, and the region of the source that they show.
pub data Cut { screens: Screens, region: Region }

// Returns the ranges that need elements of their own, widest screens first. If the image is never
// visible there are none, or there's one that gets no files.
pub fn cuts_of(image: Image, layout: [Container], screens: Screens) -> List<Cut> {
  proved require image.has_usable_crops()

  // This repeats because a range's sizes depend on its ends. A sliver of the image that was
  // declared as 0.01px may round to nothing once other screens have joined it.
  var cuts = divided(image, screens)
  while cuts.size > 1 {
    decreases cuts.size

    shown = cuts.filter(cut => Sizes(layout, cut.screens).is_visible())
    fewer = joined(shown, screens)
    if fewer.size == cuts.size { break }
    cuts = fewer
  }

  cuts
}

// Returns a cut for each crop that one of the screens reaches, widest first.
fn divided(image: Image, screens: Screens) -> List<Cut> {
  proved require image.has_usable_crops()

  var cuts: List<Cut> = [first_cut(image, screens)]
  while cuts[0].screens.max < screens.max {
    decreases screens.max.units - cuts[0].screens.max.units

    cuts.insert(0, first_cut(image, Screens { min: cuts[0].screens.max + 0.01, max: screens.max }))
  }

  cuts
}

// Returns the narrow end of `screens`, up to the crop's next breakpoint.
fn first_cut(image: Image, screens: Screens) -> Cut {
  proved require image.has_usable_crops()

  Cut { screens: image.crops.before_next_breakpoint(screens), region: image.region_at(screens.min) }
}

// Stretches each cut up to the next wider one, and the narrowest down as well, so that they cover
// the screens. Neighbors with the same region become one.
fn joined(shown: [Cut], screens: Screens) -> List<Cut> {
  var cuts = List<Cut>()
  for at, cut in shown {
    min = if at == shown.size - 1 { screens.min } else { cut.screens.min }
    if edit cuts.last() is some(wider) and wider.region == cut.region {
      wider.screens.min = min
    } else {
      max = if at == 0 { screens.max } else { shown[at - 1].screens.min - 0.01 }
      cuts.push(Cut { screens: Screens { min, max }, region: cut.region })
    }
  }

  cuts
}
