// Writes the <picture> element.
//
// It's built as text, since an Html literal can't take data in a srcset or a sizes attribute, and
// only a program may call markup.picture_source.

import ./image { File }
import ./ladder { Ladder }
import ./layout { Screens }
import ./sizes { Sizes }

// When a browser fetches the image. `priority` is for the main image at the top of a page.
pub type Loading = lazy | eager | priority

pub data Options {
  base_url: Text = "/",  // the address of the folder that the files' paths start from
  screens: Screens = Screens {},
  ladder: Ladder = Ladder {},
  loading: Loading = :lazy,
  class: Text = "",  // for the <img>
}

const path_characters = ascii_set_where(c => c.is_letter() or c.is_digit() or "-._~/".has(c))
const visible_characters = ascii_set_where(c => c is '!'..='~')

// `files` are grouped by format, narrowest first. The last format is the <img>'s own.
pub fn picture_element(files: [File], sizes: Sizes, alt: Str, options: Options) -> Text {
  require files.size > 0

  fallback = files[files.size - 1]
  sizes_attribute = attribute("sizes", sizes.text())
  var markup = "<picture>\n"
  for group in files.chunks_by(file => file.format) {
    format = group[0].format
    choices = attribute("srcset", srcset(group, options.base_url)) + sizes_attribute
    if format == fallback.format {
      markup.add("  <img{img_attributes(fallback, alt, options)}{choices}>\n")
    } else {
      markup.add("  <source{attribute("type", format.media_type)}{choices}>\n")
    }
  }

  markup + "</picture>"
}

fn img_attributes(fallback: File, alt: Str, options: Options) -> Text {
  var attributes = attribute("alt", alt)
  if not options.class.is_empty() { attributes += attribute("class", options.class) }

  // These let a browser keep room for the image before it arrives.
  attributes += attribute("width", "{fallback.width}") + attribute("height", "{fallback.height}")
  match options.loading {
    :lazy => attributes += attribute("loading", "lazy")
    :eager => {}
    :priority => attributes += attribute("fetchpriority", "high")
  }

  attributes + attribute("src", url(fallback, options.base_url))
}

fn attribute(name: Str, value: Str) -> Text {
  var text = " {name}=\""
  text.add_html_escaped(value)
  text + "\""
}

fn srcset(files: [File], base_url: Str) -> Text {
  files.map(file => "{url(file, base_url)} {file.width}w").join(", ")
}

// In a srcset, a space would end the address, and a comma at its start would be skipped.
fn url(file: File, base_url: Str) -> Text {
  var folder = base_url.percent_encode(keep: visible_characters)
  if folder.starts_with(",") { folder.insert(0, "./") }
  if not folder.is_empty() and not folder.ends_with("/") { folder.push('/') }
  folder + file.path.percent_encode(keep: path_characters)
}
