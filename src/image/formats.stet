// The file formats: which of them can be offered together, and how large a file each can hold.

part of image

// A browser takes the first format that it can read, so the least widely read come first.
// Every browser reads a universal one. `max_side` is the most pixels that a side can have, for the
// format's usual library to write the file and read it back. That may be less than a header holds.
pub table Format | extension: Str | media_type: Str | is_universal: Bool | max_side: Int {
  avif           | "avif"         | "image/avif"    | false              | 32_768
  webp           | "webp"         | "image/webp"    | false              | 16_383
  jpeg           | "jpg"          | "image/jpeg"    | true               | 65_500
  png            | "png"          | "image/png"     | true               | 1_000_000
  gif            | "gif"          | "image/gif"     | true               | 65_535
}

// Returns the image's formats in the order to offer them, without repeats.
internal fn Image.offered_formats(self) -> List<Format> fails Problem {
  claim succeeds == @has_usable_formats()
  claim never fails :never_visible
  claim if succeeds {
    result.size > 0 and every format: Format { result.has(format) == @formats.has(format) }
  }

  // None is hidden behind itself, or behind one that every browser reads.
  claim if succeeds {
    every at in 1..result.size {
      Int(result[at - 1]) < Int(result[at]) and not result[at - 1].is_universal
    }
  }

  formats = Format.all.filter(format => @formats.has(format))
  if formats.is_empty() { fail :no_formats }
  for at in 1..formats.size {
    if formats[at - 1].is_universal { fail :hidden_format(formats[at]) }
  }

  formats
}

// Returns the widest file of a region that all of the image's formats can hold, or 0 if there's
// none.
internal fn Image.max_file_width(self, region: Region) -> Size {
  claim every width in 1..=region.width { (width <= result) == @formats_hold(region, width) }

  var widest: Size = region.width
  for format in @formats { widest = min(widest, format.max_file_width(region)) }
  widest
}

fn Format.max_file_width(self, region: Region) -> Size {
  claim every width: Side { (width <= result) == @holds(region, width) }

  // A height is rounded to the nearest row, so it has to be less than half a row over the limit.
  min(@max_side, (region.width * (2 * @max_side + 1) - 1) / (2 * region.height))
}

pub spec fn Image.has_usable_formats(self) -> Bool {
  @formats.size > 0 and every a in @formats {
    every b in @formats { a == b or not (a.is_universal and b.is_universal) }
  }
}

// Whether a file of a region at this width is small enough for each of the image's formats.
pub spec fn Image.formats_hold(self, region: Region, width: Int) -> Bool {
  every format in @formats { format.holds(region, width) }
}

spec fn Format.holds(self, region: Region, width: Int) -> Bool {
  width <= @max_side and scaled_height(region, width) <= @max_side
}
