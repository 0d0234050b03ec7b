// Sizes and parts of a source, in its own pixels.

// The limit is that of a PNG's header.
pub const longest_side = 0x7fff_ffff

// The pixels along one side of an image.
pub type Side = Int where 1 <= it <= longest_side

// The pixels from a source's left or top edge.
pub type Offset = Int where 0 <= it <= longest_side

// A part of a source.
pub data Region { left: Offset, top: Offset, width: Side, height: Side }

pub spec fn Region.is_inside(self, width: Int, height: Int) -> Bool {
  @left + @width <= width and @top + @height <= height
}
