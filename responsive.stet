// Derives an image's responsive HTML from the page layout around it.
//
// Describe the layout as a list of containers, outermost first, and pass it to `picture`. That
// returns the markup, and the resized files that it refers to. Producing those is up to the caller.
//
// Three types divide up the screens, and the comments keep their names apart:
// - A range (`Range`) is the screens under one condition of a `sizes` attribute.
// - A crop range (`CropRange`) is the screens that show one region of the source.
// - An offer (`Offer`, in src/offers.stet) is a crop range with its files and `sizes` text.

pub module

import ./src/crop
import ./src/crop_ranges { crop_ranges_of }
import ./src/curve
import ./src/element { written_picture }
import ./src/image as images
import ./src/ladder
import ./src/layout as layouts
import ./src/length
import ./src/offers { distinct_files, offers_of, widest_needs }
import ./src/problem
import ./src/region
import ./src/sizes as sizing
import ./src/tags

// The page around an image.
pub type Container = layouts.Container
pub type Rule = layouts.Rule
pub type Columns = layouts.Columns
pub type Screens = layouts.Screens
pub type Px = layouts.Px
pub type Pixels = layouts.Pixels

// The image's displayed width.
pub type Sizes = sizing.Sizes
pub type Range = curve.Range
pub type Length = length.Length
pub type Vw = length.Vw

// The image, and its files.
pub type Image = images.Image
pub type Format = images.Format
pub type File = images.File
pub type Side = region.Side
pub type Problem = problem.Problem

// The parts of the image to show.
pub type Crops = crop.Crops
pub type Crop = crop.Crop
pub type RatioTerm = crop.RatioTerm
pub type Rectangle = crop.Rectangle
pub type Point = crop.Point
pub type Region = region.Region
pub type Offset = region.Offset
pub type CropRange = crop_ranges.CropRange

// What a caller can adjust.
pub type Options = tags.Options
pub type Loading = tags.Loading
pub type Ladder = ladder.Ladder
pub type WidthStep = ladder.WidthStep
pub type Density = length.Density

pub data Picture {
  markup: Text,             // a <picture> element, with every value escaped
  files: List<File>,        // all that the markup refers to, once each
  sizes: Sizes,             // the image's width on all of the supported screens
  ranges: List<CropRange>,  // the screens that show each region, widest first
}

// Returns the markup for an image that fills the last container of `layout`, and its files.
pub fn picture(image: Image, layout: [Container], options: Options = Options {}) -> Picture
    fails Problem {
  claim if succeeds { result.sizes == Sizes(layout, options.screens) }
  claim if succeeds {
    every file in result.files { file.width <= image.width and file.height <= image.height }
  }

  // The result is made from the offers, and from all that the caller asked for.
  claim if offers_of(image, layout, options.screens, options.ladder) returns found {
    succeeds
      and result.ranges == found.map(offer => offer.crop_range)
      and result.files == distinct_files(found)
      and result.markup == written_picture(tags.children(found, image.alt, options))
  }

  // This is the whole rule for refusals. An image gets a picture just if its crops are usable, some
  // screen shows it, and each crop range can be offered at the widths that its screens need. Those
  // are the needs before they're rounded, so the step has no say.
  claim if image.has_usable_crops() {
    shown = crop_ranges_of(image, layout, options.screens)
    are_offerable = every one in shown {
      image.can_be_offered_at(one.region, widest_needs(one, options.ladder.densities))
    }

    // The laws in proved.stet can only use `shown` if they know that its call returns.
    crop_ranges_of(image, layout, options.screens) returns _
      and succeeds == (shown.size > 0 and are_offerable)
      and (fails :never_visible) == (shown.size == 0)
  } else {
    fails and not fails :never_visible
  }

  offers = offers_of(image, layout, options.screens, options.ladder)

  // A file fits the source because it fits its region, which lies inside the source.
  prove every offer in offers {
    offer.crop_range.region.is_inside(image.width, image.height)
      and every file in offer.files { file.width <= image.width and file.height <= image.height }
  }

  markup = tags.picture_element(offers, image.alt, options)
  ranges = offers.map(offer => offer.crop_range)

  // A lone crop range has all of the screens, so this saves working out the same sizes again.
  sizes = if ranges is [only] { only.sizes } else { Sizes(layout, options.screens) }
  Picture { markup, files: distinct_files(offers), sizes, ranges }
}

// Returns the rule for content that covers `span` of a grid's `count` equal columns.
pub fn columns(count: Int, gap: Px = 0, span: Int = 1) -> Rule {
  require 1 <= span <= count, layouts.gaps_fit(count, gap)
  claim result is :columns(grid) and grid.count == count and grid.gap == gap and grid.span == span

  :columns(Columns { count, gap, span })
}
