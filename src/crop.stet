// Works out which region of a source a crop picks. All of these are in the source's pixels.

import ./region { Offset, Region, Side }
import ./by_screen { ByScreen }

// One of the two numbers in a ratio.
pub type RatioTerm = Int where 1 <= it <= 10_000

// These may come from an editor, so they hold any numbers, and are checked against the source.
pub data Point { x: Int, y: Int }
pub data Rectangle { left: Int, top: Int, width: Int, height: Int }

pub type Crop =
  | whole
  | ratio(RatioTerm, RatioTerm)  // width to height, around the image's focus
  | rectangle(Rectangle)

// An image's crop, which may change at breakpoints.
pub type Crops = ByScreen<Crop>

// A point on an edge is inside.
internal fn Point.is_inside(self, width: Side, height: Side) -> Bool {
  0 <= @x <= width and 0 <= @y <= height
}

// A rectangle with no pixels isn't inside anything.
internal fn Rectangle.is_inside(self, width: Side, height: Side) -> Bool {
  claim never panics
  claim result == (0 <= @left < @left + @width <= width and 0 <= @top < @top + @height <= height)

  1 <= @width <= width
    and 1 <= @height <= height
    and 0 <= @left <= width - @width
    and 0 <= @top <= height - @height
}

// Returns the region that this crop picks from a source of this size.
internal fn Crop.region(self, width: Side, height: Side, focus: Point?) -> Region {
  require if self is :rectangle(exact) { exact.is_inside(width, height) }
  require if focus is some(point) { point.is_inside(width, height) }
  claim never panics
  claim result.is_inside(width, height) and @picks(result, width, height, focus)

  match self {
    :whole => Region { left: 0, top: 0, width, height }
    :rectangle(exact) => {
      Region { left: exact.left, top: exact.top, width: exact.width, height: exact.height }
    }
    :ratio(across, down) => {
      is_wider = width * down >= height * across
      region_width = if is_wider { scaled(height, across, down) } else { width }
      region_height = if is_wider { height } else { scaled(width, down, across) }
      Region {
        left: centered(region_width, width, focus?.x),
        top: centered(region_height, height, focus?.y),
        width: region_width,
        height: region_height,
      }
    }
  }
}

fn scaled(side: Side, part: RatioTerm, whole: RatioTerm) -> Int {
  max(1, (side * part + whole / 2) / whole)
}

// Returns where a region of this length starts along one side of the source.
fn centered(length: Side, side: Side, focus: Int?) -> Offset {
  // The exact center may be half a pixel, so this counts in halves.
  center = if focus is some(at) { 2 * at } else { side }
  (center - length).floor_div(2).clamp(0, side - length)
}

// The rest is never built. It says what a crop means.

// Whether `region` is the one that this crop asks for.
pub spec fn Crop.picks(self, region: Region, width: Int, height: Int, focus: Point?) -> Bool {
  match self {
    :whole =>
      region.left == 0 and region.top == 0 and region.width == width and region.height == height
    :rectangle(exact) => region.left == exact.left
      and region.top == exact.top
      and region.width == exact.width
      and region.height == exact.height
    :ratio(across, down) => {
      is_largest = if height * across <= width * down {
        region.height == height and is_nearest(region.width, height * across, down)
      } else {
        region.width == width and is_nearest(region.height, width * down, across)
      }

      is_largest
        and is_centered(region.left, region.width, width, focus?.x)
        and is_centered(region.top, region.height, height, focus?.y)
    }
  }
}

// Whether `pixels` is the fraction to the nearest pixel, halves up, or 1 if that would be 0.
spec fn is_nearest(pixels: Int, numerator: Int, denominator: Int) -> Bool {
  2 * numerator < (2 * pixels + 1) * denominator
    and (pixels == 1 or (2 * pixels - 1) * denominator <= 2 * numerator)
}

// Whether a region's middle is on the focus or half a pixel before it, unless an edge is in the
// way.
spec fn is_centered(start: Int, length: Int, side: Int, focus: Int?) -> Bool {
  halves_past = 2 * start + length - if focus is some(at) { 2 * at } else { side }
  (halves_past <= 0 or start == 0) and (halves_past >= -1 or start + length == side)
}
