// A source image, and the resized files that are made from it.

import ./ladder { Side }

// A browser takes the first format that it can read, so the least widely read come first.
// Every browser reads a universal one. `max_side` is the most pixels that a side can have.
pub table Format | extension: Str | media_type: Str | is_universal: Bool | max_side: Int {
  avif           | "avif"         | "image/avif"    | false              | 65_536
  webp           | "webp"         | "image/webp"    | false              | 16_383
  jpeg           | "jpg"          | "image/jpeg"    | true               | 65_535
  png            | "png"          | "image/png"     | true               | 0x7fff_ffff
  gif            | "gif"          | "image/gif"     | true               | 65_535
}

pub data Image {
  name: Text,   // a relative path with no extension, such as "photos/harbor"
  width: Side,  // of the source
  height: Side,
  alt: Text,              // what the image shows, or "" if it's only decoration
  formats: List<Format>,  // those to offer, in any order
}

// A file to produce, by scaling the whole source to this size.
pub data File { path: Text, format: Format, width: Side, height: Side }

// Why an image can't be offered.
pub type Problem =
  | bad_name
  | no_formats
  | hidden_format(Format)
  | too_large_for(Format)
  | never_visible

pub Problem is Shown {
  fn text(self) -> Text {
    match self {
      :bad_name => "the image's name has to be a relative path that stays inside its folder"
      :no_formats => "the image needs at least one format"
      :hidden_format(format) => "no browser would choose {format}: offer one of jpeg, png and gif"
      :too_large_for(format) => "a side of a {format} file can't exceed {format.max_side} pixels"
      :never_visible => "the layout leaves the image no width on any supported screen"
    }
  }
}

// Returns the image's formats in the order to offer them, without repeats.
internal fn Image.offered_formats(self) -> List<Format> fails Problem {
  claim if succeeds {
    result.size > 0 and every format: Format { result.has(format) == @formats.has(format) }
  }

  // None is hidden behind itself, or behind one that every browser reads.
  claim if succeeds {
    every at in 1..result.size {
      Int(result[at - 1]) < Int(result[at]) and not result[at - 1].is_universal
    }
  }

  formats = Format.all.filter(format => @formats.has(format))
  if formats.is_empty() { fail :no_formats }
  for at in 1..formats.size {
    if formats[at - 1].is_universal { fail :hidden_format(formats[at]) }
  }

  formats
}

// Returns a file for each format and width, in the order that they're offered.
pub fn Image.files(self, widths: [Side]) -> List<File> fails Problem {
  require every width in widths { width <= @width }
  claim if succeeds {
    every file in result { file.width <= @width and file.height <= @height }
  }

  claim if succeeds { @is_offered_at(widths, result) }

  if not stays_in_folder(@name) { fail :bad_name }
  formats = @offered_formats()
  var files = List<File>()
  for format_at, format in formats {
    invariant every done in formats[..format_at] { has_widths(files, done, widths) }

    for width_at, width in widths {
      invariant has_widths(files, format, widths[..width_at])

      height = @height_at(width)
      if max(width, height) > format.max_side { fail :too_large_for(format) }
      files.push(File { path: "{@name}-{width}.{format.extension}", format, width, height })
    }
  }

  files
}

// Whether `files` has each of the image's formats at each of the widths.
pub spec fn Image.is_offered_at(self, widths: [Side], files: [File]) -> Bool {
  every format in @formats { has_widths(files, format, widths) }
}

spec fn has_widths(files: [File], format: Format, widths: [Side]) -> Bool {
  every width in widths {
    any file in files { file.format == format and file.width == width }
  }
}

fn Image.height_at(self, width: Side) -> Side {
  proved require width <= @width
  claim result <= @height

  // However thin the source is, a file needs one row.
  max(1, (@height * width + @width / 2) / @width)
}

// The caller writes to this path, perhaps on Windows, and a browser resolves it as a URL.
fn stays_in_folder(name: Str) -> Bool {
  has_drive = name.get(1) == ':' and name[0].is_letter()
  not has_drive
    and not name.has('\\')
    and not name.bytes.has(0)
    and name.split('/').all(part => part != "" and part != "." and part != "..")
}
