// Writes the <picture> element.
//
// It's built as text, since an Html literal can't take data in a srcset or a sizes attribute, and
// only a program may call markup.picture_source.

import ./element {
  Attribute, Element, are_well_named, written_attribute, written_attributes, written_element,
  written_elements, written_in_turn, written_picture,
}
import ./image { File }
import ./ladder { Ladder }
import ./layout { Screens }
import ./offers { Offer }

// When a browser fetches the image. `priority` is for the main image at the top of a page.
pub type Loading = lazy | eager | priority

pub data Options {
  base_url: Text = "/",  // the address of the folder that the files' paths start from
  screens: Screens = Screens {},
  ladder: Ladder = Ladder {},
  loading: Loading = :lazy,
  class: Text = "",  // for the <img>
}

const path_characters = ascii_set_where(c => c.is_letter() or c.is_digit() or "-._~/".has(c))
const visible_characters = ascii_set_where(c => c is '!'..='~')

// `offers` are widest first, since a browser takes the first element that suits it.
pub fn picture_element(offers: [Offer], alt: Str, options: Options) -> Text {
  require offers.size > 0, every offer in offers { offer.files.size > 0 }
  claim result == written_picture(children(offers, alt, options))

  var markup = "<picture>\n"
  for at, offer in offers[..offers.size - 1] {
    invariant markup
      == "<picture>\n" + written_elements(all_wider_children(offers[..at], options.base_url))

    proof written_in_turn(
      all_wider_children(offers[..at], options.base_url),
      wider_children(offer, options.base_url),
    )
    add_wider_elements(edit markup, offer, options.base_url)
  }

  narrowest = offers[offers.size - 1]
  proof written_in_turn(
    all_wider_children(offers[..offers.size - 1], options.base_url),
    narrowest_children(narrowest, alt, options),
  )
  add_narrowest_elements(edit markup, narrowest, alt, options)
  markup + "</picture>"
}

// Every format needs a <source> here, or a browser that reads only that one would go on to the
// elements of another crop.
fn add_wider_elements(edit markup: Text, offer: Offer, base_url: Str) {
  claim markup == old markup + written_elements(wider_children(offer, base_url))

  media_attribute = attribute("media", offer.crop_range.screens.condition())
  sizes_attribute = attribute("sizes", offer.sizes_text)
  spec expected = wider_children(offer, base_url)
  for at, group in offer.files.chunks_by(file => file.format) {
    invariant markup == old markup + written_elements(expected[..at])

    widest = group[group.size - 1]
    conditions = media_attribute + attribute("type", group[0].format.media_type)
    choices = attribute("srcset", srcset(group, base_url)) + sizes_attribute
    prove expected[at]
      == wider_child(group, offer.crop_range.screens.condition(), offer.sizes_text, base_url)
    prove written_attributes(expected[at].attributes)
      == conditions + choices + written_attributes(room(widest))
    markup.add("  <source{conditions}{choices}{room_attributes(widest)}>\n")
  }
}

// The last format is the <img>'s own.
fn add_narrowest_elements(edit markup: Text, offer: Offer, alt: Str, options: Options) {
  require offer.files.size > 0
  claim markup == old markup + written_elements(narrowest_children(offer, alt, options))

  fallback = offer.files[offer.files.size - 1]
  sizes_attribute = attribute("sizes", offer.sizes_text)
  spec expected = narrowest_children(offer, alt, options)
  for at, group in offer.files.chunks_by(file => file.format) {
    invariant markup == old markup + written_elements(expected[..at])

    format = group[0].format
    choices = attribute("srcset", srcset(group, options.base_url)) + sizes_attribute
    if format == fallback.format {
      markup.add("  <img{img_attributes(fallback, alt, options)}{choices}>\n")
    } else {
      markup.add("  <source{attribute("type", format.media_type)}{choices}>\n")
    }
  }
}

fn img_attributes(fallback: File, alt: Str, options: Options) -> Text {
  claim result == written_attributes(img_details(fallback, alt, options))

  var attributes = attribute("alt", alt)
  if not options.class.is_empty() { attributes += attribute("class", options.class) }
  attributes += room_attributes(fallback)
  match options.loading {
    :lazy => attributes += attribute("loading", "lazy")
    :eager => {}
    :priority => attributes += attribute("fetchpriority", "high")
  }

  attributes + attribute("src", url(fallback, options.base_url))
}

// These let a browser keep room for the image before it arrives.
fn room_attributes(widest: File) -> Text {
  claim result == written_attributes(room(widest))

  attribute("width", "{widest.width}") + attribute("height", "{widest.height}")
}

fn attribute(name: Str, value: Str) -> Text {
  claim result == written_attribute(name, value)

  var text = " {name}=\""
  text.add_html_escaped(value)
  text + "\""
}

fn srcset(files: [File], base_url: Str) -> Text {
  claim result == candidates(files, base_url)

  files.map(file => "{url(file, base_url)} {file.width}w").join(", ")
}

// In a srcset, a space would end the address, and a comma at its start would be skipped.
fn url(file: File, base_url: Str) -> Text {
  claim result == address(file, base_url)

  var folder = base_url.percent_encode(keep: visible_characters)
  if folder.starts_with(",") { folder.insert(0, "./") }
  if not folder.is_empty() and not folder.ends_with("/") { folder.push('/') }
  folder + file.path.percent_encode(keep: path_characters)
}

// The rest is never built. It says what the markup has to hold.

// The elements inside the <picture>. Each offer has one for each run of files of the same format.
pub spec fn children(offers: [Offer], alt: [u8], options: Options) -> [Element] {
  claim every element in result { element.is_well_named() }

  narrowest = offers.last() else return []
  all_wider_children(offers[..offers.size - 1], options.base_url)
    + narrowest_children(narrowest, alt, options)
}

spec fn all_wider_children(offers: [Offer], base_url: [u8]) -> [Element] {
  claim every element in result { element.is_well_named() and element.name == "source" }

  last = offers.last() else return []
  all_wider_children(offers[..offers.size - 1], base_url) + wider_children(last, base_url)
}

spec fn wider_children(offer: Offer, base_url: [u8]) -> [Element] {
  claim every element in result { element.is_well_named() and element.name == "source" }

  offer.files
    .chunks_by(file => file.format)
    .map(
      group => wider_child(group, offer.crop_range.screens.condition(), offer.sizes_text, base_url)
    )
}

spec fn wider_child(group: [File], media: [u8], sizes: [u8], base_url: [u8]) -> Element {
  claim result.is_well_named()

  widest = group.last() else return Element { name: "source", attributes: [] }
  choices = [
    Attribute { name: "media", value: media },
    Attribute { name: "type", value: group[0].format.media_type },
    Attribute { name: "srcset", value: candidates(group, base_url) },
    Attribute { name: "sizes", value: sizes },
  ]

  Element { name: "source", attributes: choices + room(widest) }
}

pub spec fn narrowest_children(offer: Offer, alt: [u8], options: Options) -> [Element] {
  claim every element in result { element.is_well_named() }

  fallback = offer.files.last() else return []
  offer.files
    .chunks_by(file => file.format)
    .map(group => child(group, fallback, offer.sizes_text, alt, options))
}

spec fn child(group: [File], fallback: File, sizes: [u8], alt: [u8], options: Options) -> Element {
  claim result.is_well_named()

  format = (group.first() else fallback).format
  choices = [
    Attribute { name: "srcset", value: candidates(group, options.base_url) },
    Attribute { name: "sizes", value: sizes },
  ]

  if format == fallback.format {
    Element { name: "img", attributes: img_details(fallback, alt, options) + choices }
  } else {
    Element {
      name: "source",
      attributes: [Attribute { name: "type", value: format.media_type }] + choices,
    }
  }
}

spec fn img_details(fallback: File, alt: [u8], options: Options) -> [Attribute] {
  claim are_well_named(result)

  [Attribute { name: "alt", value: alt }]
    + (if options.class.size > 0 {
      [Attribute { name: "class", value: options.class }]
    } else {
      []
    })
    + room(fallback)
    + (match options.loading {
      :lazy => [Attribute { name: "loading", value: "lazy" }]
      :eager => []
      :priority => [Attribute { name: "fetchpriority", value: "high" }]
    })
    + [Attribute { name: "src", value: address(fallback, options.base_url) }]
}

spec fn room(widest: File) -> [Attribute] {
  [
    Attribute { name: "width", value: signed_decimal(widest.width) },
    Attribute { name: "height", value: signed_decimal(widest.height) },
  ]
}

spec fn candidates(files: [File], base_url: [u8]) -> [u8] {
  files.map(file => address(file, base_url) + " " + signed_decimal(file.width) + "w").join(", ")
}

spec fn address(file: File, base_url: [u8]) -> [u8] {
  // A srcset is split at whitespace, and the commas at either end of an address are dropped.
  claim every c in result { c is '!'..='~' }
  claim if file.path.size > 0 {
    result.size > 0 and result[0] != ',' and result[result.size - 1] != ','
  }

  folder_address(base_url) + path_address(file.path)
}

spec fn path_address(path: [u8]) -> [u8] {
  // A server decodes it to the same path, and it can't start a scheme, a query or a fragment.
  claim result.percent_decoded(false) == some(path)
  claim every c in result { c is not (':' | '?' | '#' | '\\' | ',') }

  path.percent_encoded(path_characters, false)
}

spec fn folder_address(base_url: [u8]) -> [u8] {
  encoded = base_url.percent_encoded(visible_characters, false)
  if encoded.size == 0 { return [] }
  (if encoded[0] == ',' { "./" } else { "" })
    + encoded
    + (if encoded[encoded.size - 1] == '/' { "" } else { "/" })
}
