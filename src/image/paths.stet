// Gives each of an image's files a path that no other file has.

part of image

// Returns how the path of each of a region's files starts. A name that ends like a region can't
// stand alone, or its paths would be those of another image's crop.
fn Image.stem(self, region: Region) -> Text {
  claim result == @name + @region_label(region)

  if region == @whole_source() and not ends_like_a_region(@name) { return @name }
  "{@name}-{region.left}-{region.top}-{region.width}x{region.height}"
}

// Whether a name ends in -N-N-NxN, where each N is one or more digits.
pub fn ends_like_a_region(name: [u8]) -> Bool {
  before_height = before_number(name, 'x') else return false
  before_width = before_number(before_height, '-') else return false
  before_top = before_number(before_width, '-') else return false
  before_number(before_top, '-') is not none
}

// If the text ends in `mark` and then one or more digits, returns what's before those.
pub fn before_number(text: [u8], mark: u8) -> [u8]? {
  at = try text.find_last_where(c => not c.is_digit())
  if text[at] == mark and at < text.size - 1 { text[..at] } else { none }
}

pub spec fn Image.path_ending(self, file: File) -> [u8] {
  @region_label(file.region) + "-" + signed_decimal(file.width) + "." + file.format.extension
}

pub spec fn Image.region_label(self, region: Region) -> [u8] {
  is_whole = Crop.whole.picks(region, @width, @height, none)
  if is_whole and not ends_like_a_region(@name) { [] } else { label_of(region) }
}

pub spec fn label_of(region: Region) -> [u8] {
  "-"
    + signed_decimal(region.left)
    + "-"
    + signed_decimal(region.top)
    + "-"
    + signed_decimal(region.width)
    + "x"
    + signed_decimal(region.height)
}
