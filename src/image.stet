// A source image, and the resized files that are made from it.

import ./crop { Crop, Crops, Point, Rectangle }
import ./layout { Px }
import ./region { Region, Side }

// A browser takes the first format that it can read, so the least widely read come first.
// Every browser reads a universal one. `max_side` is the most pixels that a side can have, for the
// format's usual library to write the file and read it back. That may be less than a header holds.
pub table Format | extension: Str | media_type: Str | is_universal: Bool | max_side: Int {
  avif           | "avif"         | "image/avif"    | false              | 32_768
  webp           | "webp"         | "image/webp"    | false              | 16_383
  jpeg           | "jpg"          | "image/jpeg"    | true               | 65_500
  png            | "png"          | "image/png"     | true               | 1_000_000
  gif            | "gif"          | "image/gif"     | true               | 65_535
}

pub data Image {
  name: Text,   // a relative path with no extension, such as "photos/harbor"
  width: Side,  // of the source
  height: Side,
  alt: Text,              // what the image shows, or "" if it's only decoration
  formats: List<Format>,  // those to offer, in any order
  crops: Crops = Crops(:whole),
  focus: Point? = none,  // where a ratio's region is centered, if not on the source's center
}

// A file to produce, by cutting its region out of the source and scaling that to this size.
pub data File { path: Text, format: Format, width: Side, height: Side, region: Region }

// Why an image can't be offered.
pub type Problem =
  | bad_name
  | no_formats
  | hidden_format(Format)
  | too_large_for(Format)
  | never_visible
  | focus_outside_source(Point)
  | rectangle_outside_source(Rectangle)

pub Problem is Shown {
  fn text(self) -> Text {
    match self {
      :bad_name => {
        "the image's name has to be a relative path with no drive, backslash or NUL, "
          + `and no part that's empty, "." or ".."`
      }
      :no_formats => "the image needs at least one format"
      :hidden_format(format) => "no browser would choose {format}: offer one of jpeg, png and gif"
      :too_large_for(format) => "a side of a {format} file can't exceed {format.max_side} pixels"
      :never_visible => "the layout leaves the image no width on any supported screen"
      :focus_outside_source(Point { x, y }) => "the focus ({x}, {y}) isn't inside the source"
      :rectangle_outside_source(Rectangle { left, top, width, height }) => {
        "the rectangle ({left}, {top}, {width}, {height}) is empty or isn't inside the source"
      }
    }
  }
}

// Refuses a focus or a rectangle that isn't inside the source, even if no screen uses it.
internal fn Image.check_crops(self) fails Problem {
  claim never panics
  claim succeeds == @has_usable_crops()
  claim never fails :never_visible

  if @focus is some(point) and not point.is_inside(@width, @height) {
    fail :focus_outside_source(point)
  }

  for crop in @crops.rules() {
    if crop is :rectangle(exact) and not exact.is_inside(@width, @height) {
      fail :rectangle_outside_source(exact)
    }
  }
}

// Returns the region that the caller asked for on this screen.
internal fn Image.region_at(self, screen: Px) -> Region {
  proved require @has_usable_crops()
  claim result.is_inside(@width, @height) and @asks_for(result, screen)

  @crops.rule_at(screen).region(@width, @height, @focus)
}

// Returns the image's formats in the order to offer them, without repeats.
internal fn Image.offered_formats(self) -> List<Format> fails Problem {
  claim succeeds == @has_usable_formats()
  claim never fails :never_visible
  claim if succeeds {
    result.size > 0 and every format: Format { result.has(format) == @formats.has(format) }
  }

  // None is hidden behind itself, or behind one that every browser reads.
  claim if succeeds {
    every at in 1..result.size {
      Int(result[at - 1]) < Int(result[at]) and not result[at - 1].is_universal
    }
  }

  formats = Format.all.filter(format => @formats.has(format))
  if formats.is_empty() { fail :no_formats }
  for at in 1..formats.size {
    if formats[at - 1].is_universal { fail :hidden_format(formats[at]) }
  }

  formats
}

// Returns the widest file of a region that all of the image's formats can hold, or 0 if there's
// none.
internal fn Image.max_file_width(self, region: Region) -> Size {
  claim every width in 1..=region.width { (width <= result) == @formats_hold(region, width) }

  var widest: Size = region.width
  for format in @formats { widest = min(widest, format.max_file_width(region)) }
  widest
}

fn Format.max_file_width(self, region: Region) -> Size {
  claim every width: Side { (width <= result) == @holds(region, width) }

  // A height is rounded to the nearest row, so it has to be less than half a row over the limit.
  min(@max_side, (region.width * (2 * @max_side + 1) - 1) / (2 * region.height))
}

pub fn Image.whole_source(self) -> Region {
  Region { left: 0, top: 0, width: @width, height: @height }
}

// Returns a file of the whole source for each format and width, in the order that they're offered.
pub fn Image.files(self, widths: [Side]) -> List<File> fails Problem {
  require every width in widths { width <= @width }
  claim if succeeds {
    every file in result { file.width <= @width and file.height <= @height }
  }

  claim succeeds == @can_be_offered_at(@whole_source(), widths)
  claim never fails :never_visible
  claim if succeeds { @is_offered_at(widths, result) }
  claim if succeeds {
    every file in result {
      file.region == @whole_source() and @is_resized_to(file) and widths.has(file.width)
    }
  }

  claim if succeeds and is_ascending(widths) { is_in_order(result) }

  @files_of(@whole_source(), widths)
}

// The same, for one region of the source.
internal fn Image.files_of(self, region: Region, widths: [Side]) -> List<File> fails Problem {
  require every width in widths { width <= region.width }
  claim if succeeds {
    every file in result {
      file.region == region and file.width <= region.width and file.height <= region.height
    }
  }

  claim succeeds == @can_be_offered_at(region, widths)
  claim never fails :never_visible
  claim if succeeds { @is_offered_at(widths, result) }
  claim if succeeds {
    every file in result { @is_resized_to(file) and widths.has(file.width) }
  }

  claim if succeeds and is_ascending(widths) { is_in_order(result) }

  if not stays_in_folder(@name) { fail :bad_name }
  formats = @offered_formats()
  stem = @stem(region)
  var files = List<File>()
  for format_at, format in formats {
    invariant every file in files { @is_resized_to(file) and widths.has(file.width) }

    for width_at, width in widths {
      invariant every done in formats[..format_at] { has_widths(files, done, widths) }
      invariant if is_ascending(widths) {
        every file in files {
          Int(file.format) < Int(format)
            or file.format == format and width_at > 0 and file.width <= widths[width_at - 1]
        }
      }

      height = height_at(region, width)
      if max(width, height) > format.max_side { fail :too_large_for(format) }
      files.push(File { path: "{stem}-{width}.{format.extension}", format, width, height, region })
    }
  }

  files
}

// Returns how the path of each of a region's files starts. A name that ends like a region can't
// stand alone, or its paths would be those of another image's crop.
fn Image.stem(self, region: Region) -> Text {
  claim result == @name + @region_label(region)

  if region == @whole_source() and not ends_like_a_region(@name) { return @name }
  "{@name}-{region.left}-{region.top}-{region.width}x{region.height}"
}

// Whether a name ends in -N-N-NxN, where each N is one or more digits.
pub fn ends_like_a_region(name: [u8]) -> Bool {
  before_height = before_number(name, 'x') else return false
  before_width = before_number(before_height, '-') else return false
  before_top = before_number(before_width, '-') else return false
  before_number(before_top, '-') is not none
}

// If the text ends in `mark` and then one or more digits, returns what's before those.
pub fn before_number(text: [u8], mark: u8) -> [u8]? {
  at = try text.find_last_where(c => not c.is_digit())
  if text[at] == mark and at < text.size - 1 { text[..at] } else { none }
}

pub spec fn Image.has_usable_crops(self) -> Bool {
  (if @focus is some(point) { 0 <= point.x <= @width and 0 <= point.y <= @height })
    and every crop in @crops.rules() {
      if crop is :rectangle(exact) { exact.is_inside(@width, @height) }
    }
}

// Whether `region` is the one that the crop on this screen picks.
pub spec fn Image.asks_for(self, region: Region, screen: Px) -> Bool {
  @crops.rule_at(screen).picks(region, @width, @height, @focus)
}

// Whether `files` has each of the image's formats at each of the widths.
pub spec fn Image.is_offered_at(self, widths: [Side], files: [File]) -> Bool {
  every format in @formats { has_widths(files, format, widths) }
}

// Whether there's no reason to refuse the image, given a region and the widths of its files.
pub spec fn Image.can_be_offered_at(self, region: Region, widths: [Side]) -> Bool {
  is_inside_folder(@name)
    and @has_usable_formats()
    and every width in widths { @formats_hold(region, width) }
}

// Whether a file of a region at this width is small enough for each of the image's formats.
pub spec fn Image.formats_hold(self, region: Region, width: Int) -> Bool {
  every format in @formats { format.holds(region, width) }
}

spec fn Format.holds(self, region: Region, width: Int) -> Bool {
  width <= @max_side and scaled_height(region, width) <= @max_side
}

pub spec fn Image.has_usable_formats(self) -> Bool {
  @formats.size > 0 and every a in @formats {
    every b in @formats { a == b or not (a.is_universal and b.is_universal) }
  }
}

// Whether `file` is a region of this image in one of its formats, at a size that the format can
// hold.
pub spec fn Image.is_resized_to(self, file: File) -> Bool {
  @formats.has(file.format)
    and file.height == scaled_height(file.region, file.width)
    and file.width <= file.format.max_side
    and file.height <= file.format.max_side
    and file.path == @name + @path_ending(file)
}

pub spec fn Image.path_ending(self, file: File) -> [u8] {
  @region_label(file.region) + "-" + signed_decimal(file.width) + "." + file.format.extension
}

pub spec fn Image.region_label(self, region: Region) -> [u8] {
  is_whole = Crop.whole.picks(region, @width, @height, none)
  if is_whole and not ends_like_a_region(@name) { [] } else { label_of(region) }
}

pub spec fn label_of(region: Region) -> [u8] {
  "-"
    + signed_decimal(region.left)
    + "-"
    + signed_decimal(region.top)
    + "-"
    + signed_decimal(region.width)
    + "x"
    + signed_decimal(region.height)
}

spec fn scaled_height(region: Region, width: Int) -> Int {
  max(1, (2 * region.height * width + region.width) / (2 * region.width))
}

pub spec fn is_ascending(widths: [Side]) -> Bool {
  every at in 1..widths.size { widths[at - 1] < widths[at] }
}

// Whether the files are grouped by format in the table's order, narrowest first, with no repeats.
pub spec fn is_in_order(files: [File]) -> Bool {
  every at, file in files {
    every earlier in 0..at {
      Int(files[earlier].format) < Int(file.format)
        or files[earlier].format == file.format and files[earlier].width < file.width
    }
  }
}

spec fn has_widths(files: [File], format: Format, widths: [Side]) -> Bool {
  every width in widths {
    any file in files { file.format == format and file.width == width }
  }
}

fn height_at(region: Region, width: Side) -> Side {
  proved require width <= region.width
  claim result <= region.height and result == scaled_height(region, width)

  // However thin the region is, a file needs one row.
  max(1, (region.height * width + region.width / 2) / region.width)
}

// The caller writes to this path, perhaps on Windows, and a browser resolves it as a URL.
fn stays_in_folder(name: Str) -> Bool {
  claim result == is_inside_folder(name)

  has_drive = name.bytes.decode_char(0) is some((_, size)) and name.get(size) == ':'
  not has_drive
    and not name.has('\\')
    and not name.bytes.has(0)
    and name.split('/').all(part => part != "" and part != "." and part != "..")
}

// Whether a path leads down from a folder at every step, with no drive or backslash. To Windows,
// any one character before a colon is a drive.
pub spec fn is_inside_folder(path: [u8]) -> Bool {
  not (path.first() is some(lead) and path.get(utf8_width(lead)) == ':')
    and not path.has('\\')
    and not path.has(0)
    and every part in path.parts('/') { part.size > 0 and part != "." and part != ".." }
}
