// A plain model of page layout, which lays out one screen at a time in floats, and small types from
// which the tests generate layouts that a real page might have.

import /responsive { Container, Px, Rule, columns }

pub type Spacing = Px where it <= 64
pub type Extent = Px where it <= 2000
pub type Count = Int where 1 <= it <= 12

pub type Style =
  | fill
  | padding(Spacing)
  | beside(Extent)
  | max_width(Extent)
  | min_width(Extent)
  | fixed(Extent)
  | grid(Grid)

pub data Grid { count: Count, span: Count, gap: Spacing } where span <= count
pub data Element { base: Style, queries: List<(Extent, Style)> }

pub fn laid_out_width(page: [Element], screen: Px) -> F64 {
  var width = F64(screen)
  for element in page {
    var style = element.base
    for (min_screen, wider_style) in element.queries.sorted_by(query => query.0) {
      if screen >= min_screen { style = wider_style }
    }

    width = match style {
      :fill => width
      :padding(side) => max(0.0, width - F64(side) - F64(side))
      :beside(other) => max(0.0, width - F64(other))
      :max_width(limit) => min(width, F64(limit))
      :min_width(limit) => max(width, F64(limit))
      :fixed(size) => F64(size)
      :grid(Grid { count, span, gap }) => {
        column = max(0.0, (width + F64(gap)) / F64(count) - F64(gap))
        (column + F64(gap)) * F64(span) - F64(gap)
      }
    }
  }

  width
}

// Describes the same page to the package, by the calls that a user would make.
pub fn layout_of(page: [Element]) -> List<Container> {
  page.map(element => {
    var container = Container(rule_of(element.base))
    for (min_screen, style) in element.queries {
      container = container.from(min_screen, rule_of(style))
    }

    container
  })
}

fn rule_of(style: Style) -> Rule {
  match style {
    :fill => :fill
    :padding(side) => :padding(side)
    :beside(other) => :beside(other)
    :max_width(limit) => :max_width(limit)
    :min_width(limit) => :min_width(limit)
    :fixed(size) => :fixed(size)
    :grid(Grid { count, span, gap }) => columns(count, gap, span)
  }
}
