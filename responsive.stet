// Derives an image's responsive HTML from the page layout around it.
//
// Describe the layout as a list of containers, outermost first, and pass it to `picture`. That
// returns the markup, and the resized files that it refers to. Producing those is up to the caller.

pub module

import ./src/crop
import ./src/curve
import ./src/element { written_picture }
import ./src/image as images
import ./src/ladder
import ./src/layout as layouts
import ./src/length
import ./src/sizes as sizing
import ./src/tags

// The page around an image.
pub type Container = layouts.Container
pub type Rule = layouts.Rule
pub type Columns = layouts.Columns
pub type Screens = layouts.Screens
pub type Px = layouts.Px
pub type Pixels = layouts.Pixels

// The image's displayed width.
pub type Sizes = sizing.Sizes
pub type Range = curve.Range
pub type Length = length.Length
pub type Vw = length.Vw

// The image, and its files.
pub type Image = images.Image
pub type Format = images.Format
pub type File = images.File
pub type Side = ladder.Side
pub type Problem = images.Problem

// The parts of the image to show.
pub type Crops = crop.Crops
pub type Crop = crop.Crop
pub type RatioTerm = crop.RatioTerm
pub type Rectangle = crop.Rectangle
pub type Point = crop.Point
pub type Region = crop.Region
pub type Offset = crop.Offset

// What a caller can adjust.
pub type Options = tags.Options
pub type Loading = tags.Loading
pub type Ladder = ladder.Ladder
pub type Density = length.Density

pub data Picture {
  markup: Text,       // a <picture> element, with every value escaped
  files: List<File>,  // all that the markup refers to
  sizes: Sizes,       // the widths that the markup declares
}

// Returns the markup for an image that fills the last container of `layout`, and its files.
pub fn picture(image: Image, layout: [Container], options: Options = Options {}) -> Picture
    fails Problem {
  claim if succeeds { result.sizes == Sizes(layout, options.screens) }
  claim if succeeds {
    every file in result.files { file.width <= image.width and file.height <= image.height }
  }

  // The files are the image in each of its formats at each width of the ladder, once each.
  spec ladder_widths = options.ladder.widths(Sizes(layout, options.screens), image.width)
  claim if succeeds { image.is_offered_at(ladder_widths, result.files) }
  claim if succeeds {
    every file in result.files { image.is_resized_to(file) and ladder_widths.has(file.width) }
  }

  claim if succeeds { images.is_in_order(result.files) }

  // The markup is written from those files and sizes, and from all that the caller asked for.
  claim if succeeds {
    result.markup
      == written_picture(tags.children(result.files, result.sizes.text(), image.alt, options))
  }

  // No image is refused without a reason.
  claim succeeds
    == (ladder_widths.size > 0 and image.can_be_offered_at(image.whole_source(), ladder_widths))
  claim (fails :never_visible) == (ladder_widths.size == 0)

  sizes = Sizes(layout, options.screens)
  widths = options.ladder.widths(sizes, image.width)
  if widths.is_empty() { fail :never_visible }

  files = image.files(widths)
  Picture { markup: tags.picture_element(files, sizes, image.alt, options), files, sizes }
}

// Returns the rule for content that covers `span` of a grid's `count` equal columns.
pub fn columns(count: Int, gap: Px = 0, span: Int = 1) -> Rule {
  require 1 <= span <= count, layouts.gaps_fit(count, gap)
  claim result is :columns(grid) and grid.count == count and grid.gap == gap and grid.span == span

  :columns(Columns { count, gap, span })
}
