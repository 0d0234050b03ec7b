// Derives an image's responsive HTML from the page layout around it.

pub module

import ./src/curve
import ./src/layout
import ./src/length
import ./src/sizes

// The page around an image.
pub type Container = layout.Container
pub type Rule = layout.Rule
pub type Columns = layout.Columns
pub type Screens = layout.Screens
pub type Px = layout.Px
pub type Pixels = layout.Pixels

// The image's displayed width.
pub type Sizes = sizes.Sizes
pub type Range = curve.Range
pub type Length = length.Length
pub type Vw = length.Vw

// Returns the rule for content that covers `span` of a grid's `count` equal columns.
pub fn columns(count: Int, gap: Px = 0, span: Int = 1) -> Rule {
  require 1 <= span <= count, layout.gaps_fit(count, gap)

  :columns(Columns { count, gap, span })
}
