// Derives an image's responsive HTML from the page layout around it.

pub module

import ./src/layout

pub type Pixels = layout.Pixels

pub type Px = layout.Px
pub type Rule = layout.Rule
pub type Columns = layout.Columns
pub type Container = layout.Container
pub type Screens = layout.Screens

// Returns the rule for content that covers `span` of a grid's `count` equal columns.
pub fn columns(count: Int, gap: Px = 0, span: Int = 1) -> Rule {
  require 1 <= span <= count

  :columns(Columns { count, gap, span })
}
