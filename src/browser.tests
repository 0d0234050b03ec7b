// Reads markup and its attributes as a browser does, from their text alone.

import html

pub fn start_tags(markup: Str) -> List<html.Tag> {
  html.tokens(markup).filter_map(token => if token is :start(tag) { tag } else { none })
}

pub fn value_of(tag: html.Tag, name: Str) -> Text {
  tag.get(name) else panic("an attribute is missing")
}

// Returns the position of the element that a browser takes, if it reads only this type of file.
pub fn taken_element(elements: [html.Tag], screen: F64, media_type: Str) -> Int {
  elements.find_where(tag => {
    if tag.name == "img" { return true }
    min_width = (tag.get("media") else "(min-width: 0px)").strip_prefix("(min-width: ")
        ?.strip_suffix(")")
      else panic("a media condition is malformed")
    tag.get("type") == media_type and screen >= read_length(min_width, screen)
  }) else panic("there's no <img>")
}

// Returns the position of the entry in a `sizes` attribute that applies, and the width it gives.
pub fn read_sizes(attribute: Str, screen: F64) -> (Int, F64) {
  for at, entry in attribute.split(',').list() {
    conditional =
      entry.trim().strip_prefix("(min-width: ") else return (at, read_length(entry.trim(), screen))
    (min_width, length) = conditional.cut_text(") ")
    if screen >= read_length(min_width, screen) {
      return (at, read_length(length else panic("a condition has no length"), screen))
    }
  }

  panic("no entry applies")
}

fn read_length(text: Str, screen: F64) -> F64 {
  if text.strip_prefix("calc(")?.strip_suffix(")") is some(sum) {
    return match sum.words().list() {
      [a, "+", b] => read_length(a, screen) + read_length(b, screen)
      [a, "-", b] => max(0.0, read_length(a, screen) - read_length(b, screen))
      else => panic("calc doesn't hold a sum")
    }
  }

  if text.strip_suffix("vw") is some(share) { return read_number(share) * screen / 100.0 }
  read_number(text.strip_suffix("px") else panic("a length has no unit"))
}

fn read_number(text: Str) -> F64 {
  if text.starts_with("-") { panic("a length is negative") }
  text.to_float() else panic("a length has no number")
}

pub data Candidate { url: Text, width: Int }

pub fn read_srcset(attribute: Str) -> List<Candidate> {
  attribute.words().list().chunks(2).map(pair => {
    [url, descriptor] = pair else panic("an address has no width")
    width =
      descriptor.trim_suffix(",").strip_suffix("w")?.to_int() else panic("a width is malformed")
    Candidate { url, width }
  })
}

// Returns the width of the file that a browser fetches: the narrowest with enough pixels, or else
// the widest.
pub fn taken_width(srcset: Str, declared: F64, density: F64) -> Int {
  widths = read_srcset(srcset).map(candidate => candidate.width).sorted()
  enough = widths.first_where(width => F64(width) >= device_pixels(declared, density))
  enough else widths.last() else panic("a srcset is empty")
}

// Expects the file that a browser fetches to be sharp, as far as its region allows, and to have no
// more than this to spare. A hidden image needs one pixel.
pub fn expect_suitable_file(
  srcset: Str,
  declared: F64,
  density: F64,
  region_width: Int,
  spare_percent: Int,
) {
  needed = device_pixels(declared, density).clamp(1.0, F64(region_width))
  taken = F64(taken_width(srcset, declared, density))
  expect needed <= taken and taken * 100.0 <= needed * (100.0 + F64(spare_percent))
}

// Returns the fewest whole pixels that cover a declared width. The allowance is for the error of
// floats, and is far less than the last digit of any width that the tests declare.
fn device_pixels(declared: F64, density: F64) -> F64 { (declared * density - 1e-10).ceil() }
