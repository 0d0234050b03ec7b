// A plain model of page layout and of crops, which works out one screen at a time in floats, and
// small types from which the tests generate layouts and photos that a real page might have.

import /responsive {
  Container, Crop, Crops, Format, Image, Options, Point, Px, Rectangle, Region, Rule, Screens,
  columns, picture,
}

pub type Spacing = Px where it <= 64
pub type Extent = Px where it <= 2000
pub type Count = Int where 1 <= it <= 12

pub type Style =
  | fill
  | padding(Spacing)
  | beside(Extent)
  | max_width(Extent)
  | min_width(Extent)
  | fixed(Extent)
  | grid(Grid)

pub data Grid { count: Count, span: Count, gap: Spacing } where span <= count

// One of a page's nested boxes, with its media queries.
pub data Block { base: Style, queries: List<(Extent, Style)> }

pub fn laid_out_width(page: [Block], screen: Px) -> F64 {
  var width = F64(screen)
  for block in page {
    var style = block.base
    for (min_screen, wider_style) in block.queries.sorted_by(query => query.0) {
      if screen >= min_screen { style = wider_style }
    }

    if style == :fixed(0) { return 0.0 }
    width = match style {
      :fill => width
      :padding(side) => max(0.0, width - F64(side) - F64(side))
      :beside(other) => max(0.0, width - F64(other))
      :max_width(limit) => min(width, F64(limit))
      :min_width(limit) => max(width, F64(limit))
      :fixed(size) => F64(size)
      :grid(Grid { count, span, gap }) => {
        column = max(0.0, (width + F64(gap)) / F64(count) - F64(gap))
        (column + F64(gap)) * F64(span) - F64(gap)
      }
    }
  }

  width
}

// Whether one of the containers is fixed at 0, for tests that draw a layout and not a page.
pub fn hides(layout: [Container], screen: Px) -> Bool {
  layout.any(container => container.rule_at(screen) == :fixed(0))
}

// Describes the same page to the package, by the calls that a user would make.
pub fn layout_of(page: [Block]) -> List<Container> {
  page.map(block => {
    var container = Container(rule_of(block.base))
    for (min_screen, style) in block.queries {
      container = container.from(min_screen, rule_of(style))
    }

    container
  })
}

fn rule_of(style: Style) -> Rule {
  match style {
    :fill => :fill
    :padding(side) => :padding(side)
    :beside(other) => :beside(other)
    :max_width(limit) => :max_width(limit)
    :min_width(limit) => :min_width(limit)
    :fixed(size) => :fixed(size)
    :grid(Grid { count, span, gap }) => columns(count, gap, span)
  }
}

// Sources this small often give two crops the same region, and fall on halves of a pixel.
pub type SourceSide = Int where 1 <= it <= 900
pub type Term = Int where 1 <= it <= 16
pub type Percent = Int where 0 <= it <= 100

// A rectangle and a focus are drawn as shares of the source, so that they're inside it.
pub type Framing = all | shape(Term, Term) | box([Percent; 4])

pub data Photo {
  width: SourceSide,
  height: SourceSide,
  focus: (Percent, Percent)?,
  base: Framing,
  queries: List<(Extent, Framing)>,
}

// Returns the region that's asked for on a screen, as (left, top, width, height).
pub fn asked_region(photo: Photo, screen: Px) -> (Int, Int, Int, Int) {
  var framing = photo.base
  for (min_screen, wider) in photo.queries.sorted_by(query => query.0) {
    if screen >= min_screen { framing = wider }
  }

  match framing {
    :all => (0, 0, photo.width, photo.height)
    :box(shares) => box_in(photo, shares)
    :shape(across, down) => {
      (source_width, source_height) = (F64(photo.width), F64(photo.height))
      width = min(source_width, source_height * F64(across) / F64(down)).round()
      height = min(source_height, source_width * F64(down) / F64(across)).round()
      (x, y) = match focus_in(photo) {
        some(point) => (F64(point.x), F64(point.y))
        none => (source_width / 2.0, source_height / 2.0)
      }

      (left, region_width) = placed(max(1.0, width), x, source_width)
      (top, region_height) = placed(max(1.0, height), y, source_height)
      (left, top, region_width, region_height)
    }
  }
}

// Follows the rules for crop ranges one at a time. Returns each one's narrowest screen, narrowest
// first.
pub fn modeled_ranges(
  page: [Block],
  photo: Photo,
  screens: Screens,
) -> List<(Px, (Int, Int, Int, Int))> {
  var starts = ([screens.min] + photo.queries.map(query => Px(query.0)))
    .filter(start => screens.has(start))
    .sorted()
  starts.dedup()

  uncropped = Image { name: "p", width: 900, height: 600, alt: "", formats: [:jpeg, :avif] }
  var ranges = List<(Px, (Int, Int, Int, Int))>()
  for at, start in starts {
    own = Screens {
      min: start,
      max: if starts.get(at + 1) is some(next) { next - 0.01 } else { screens.max },
    }

    _ = picture(uncropped, layout_of(page), Options { screens: own }) catch :never_visible {
      continue
    }

    ranges.push((if ranges.is_empty() { screens.min } else { start }, asked_region(photo, start)))
  }

  ranges.dedup_by(range => range.1)
  ranges
}

// Returns a region in the form that the model gives it.
pub fn numbers_of(region: Region) -> (Int, Int, Int, Int) {
  (region.left, region.top, region.width, region.height)
}

fn placed(length: F64, center: F64, room: F64) -> (Int, Int) {
  var start = (center - length / 2.0).floor()
  while start < 0.0 { start += 1.0 }
  while start + length > room { start -= 1.0 }
  (start.to_int() else panic("it's small"), length.to_int() else panic("it's small"))
}

fn box_in(photo: Photo, shares: [Percent; 4]) -> (Int, Int, Int, Int) {
  left = (photo.width - 1) * shares[0] / 100
  top = (photo.height - 1) * shares[1] / 100
  (
    left,
    top,
    max(1, (photo.width - left) * shares[2] / 100),
    max(1, (photo.height - top) * shares[3] / 100),
  )
}

fn focus_in(photo: Photo) -> Point? {
  (x, y) = try photo.focus
  Point { x: photo.width * x / 100, y: photo.height * y / 100 }
}

// Describes the same photo to the package.
pub fn image_of(photo: Photo, formats: [Format]) -> Image {
  var crops = Crops(crop_of(photo, photo.base))
  for (min_screen, framing) in photo.queries {
    crops = crops.from(min_screen, crop_of(photo, framing))
  }

  Image {
    name: "p",
    width: photo.width,
    height: photo.height,
    alt: "",
    formats,
    crops,
    focus: focus_in(photo),
  }
}

fn crop_of(photo: Photo, framing: Framing) -> Crop {
  match framing {
    :all => :whole
    :shape(across, down) => :ratio(across, down)
    :box(shares) => {
      (left, top, width, height) = box_in(photo, shares)
      :rectangle(Rectangle { left, top, width, height })
    }
  }
}
