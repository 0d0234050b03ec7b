// The images, layouts and helpers that the tests in this folder share.

import /responsive {
  Container, File, Image, Ladder, Offset, Options, Picture, Region, Side, WidthStep, columns,
}

pub const ann = Image {
  name: "team/ann",
  width: 900,
  height: 600,
  alt: "Ann",
  formats: [:jpeg, :avif],
}

pub const harbor = Image {
  name: "harbor",
  width: 3000,
  height: 2000,
  alt: "Boats",
  formats: [:jpeg],
}

pub const cards: List<Container> = [
  Container(:max_width(1200)),
  Container(:padding(16)).from(768, :padding(32)),
  Container(:fill).from(600, columns(2, gap: 24)).from(1000, columns(3, gap: 24)),
]

// It's hidden on screens of under 1000 pixels.
pub const section: Container = Container(:fixed(0)).from(1000, :fill)

pub fn with_step(step: WidthStep) -> Options { Options { ladder: Ladder { step } } }

pub fn file_widths(found: Picture) -> List<Side> { found.files.map(file => file.width) }

pub fn dimensions(files: [File]) -> List<(Int, Int)> {
  files.map(file => (Int(file.width), Int(file.height)))
}

// Whether the picture has just this one region.
pub fn shows(found: Picture, left: Offset, top: Offset, width: Side, height: Side) -> Bool {
  region = Region { left, top, width, height }
  found.ranges.map(range => range.region) == [region]
    and found.files.all(file => file.region == region)
}
