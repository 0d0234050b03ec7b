// The harms that a user is safe from, stated of the calls that a user makes.

import ./responsive {
  Container, Density, File, Format, Image, Options, Px, Side, Sizes, columns, picture,
}
import ./src/element { a_picture_reads_back, reads_as_picture }
import ./src/image { is_inside_folder }
import ./src/ladder { is_taken }
import ./src/layout { Exact, content_width, described_width }
import ./src/length { a_pixel_is_shown }
import ./src/sizes { first_match }
import ./src/tags { children }

// A browser finds its condition, and then chooses among the files of one format. Whichever file it
// takes is sharp and not wasteful.
pub proof fn a_browser_takes_a_suitable_file(
  image: Image,
  layout: [Container],
  options: Options,
  screen: Px,
  density: Density,
) {
  require options.screens.has(screen), options.ladder.densities.has(density)

  claim if picture(image, layout, options) returns found {
    first_match(found.sizes.ranges, screen) is some(at) and every file in found.files {
      declared = found.sizes.ranges[at].width
      choices = widths_in(found.files, file.format)
      if is_taken(file.width, choices, declared, screen, density) {
        options.ladder.suits(file.width, declared, screen, density, image.width)
      }
    }
  }

  if picture(image, layout, options) returns found {
    widths = options.ladder.widths(found.sizes, image.width)
    prove every file in found.files {
      every width in widths { widths_in(found.files, file.format).has(width) }
    }

    if first_match(found.sizes.ranges, screen) is some(at) {
      declared = found.sizes.ranges[at].width
      prove found.sizes.ranges[at].screens.has(screen)
      prove every file in found.files {
        if is_taken(file.width, widths_in(found.files, file.format), declared, screen, density) {
          is_taken(file.width, widths, declared, screen, density)
        }
      }

      prove every width in widths {
        if is_taken(width, widths, declared, screen, density) {
          options.ladder.suits(width, declared, screen, density, image.width)
        }
      }
    }
  }
}

spec fn widths_in(files: [File], format: Format) -> [Side] {
  claim every file in files { file.format != format or result.has(file.width) }

  files.filter(file => file.format == format).map(file => file.width)
}

// An image that's a pixel wide on some supported screen isn't refused as never visible.
pub proof fn a_visible_image_gets_files(
  image: Image,
  layout: [Container],
  options: Options,
  screen: Px,
) {
  spec shown = described_width(layout, screen)

  require options.screens.has(screen), shown.numerator >= Px(1).units * shown.denominator

  claim not picture(image, layout, options) fails :never_visible

  sizes = Sizes(layout, options.screens)
  if first_match(sizes.ranges, screen) is some(at) {
    a_pixel_is_shown(sizes.ranges[at].width, screen, shown)
  }
}

// No name, description, class or address can add a tag or an attribute, or leave one open.
pub proof fn no_text_breaks_the_markup(image: Image, layout: [Container], options: Options) {
  claim if picture(image, layout, options) returns found {
    reads_as_picture(found.markup, children(found.files, found.sizes.text(), image.alt, options))
  }

  if picture(image, layout, options) returns found {
    a_picture_reads_back(children(found.files, found.sizes.text(), image.alt, options))
  }
}

// No file is written outside the folder, or over another file of the same picture.
pub proof fn files_are_safe_to_write(image: Image, layout: [Container], options: Options) {
  claim if picture(image, layout, options) returns found {
    every file in found.files { is_inside_folder(file.path) }
  }

  claim if picture(image, layout, options) returns found {
    every at, file in found.files {
      every earlier in 0..at { found.files[earlier].path != file.path }
    }
  }

  if picture(image, layout, options) returns found {
    prove every file in found.files { is_inside_folder(file.path) } by {
      ending = "-" + signed_decimal(file.width) + "." + file.format.extension
      a_longer_name_stays_inside(image.name, ending)
    }
  }
}

proof fn a_longer_name_stays_inside(name: [u8], ending: [u8]) {
  require is_inside_folder(name), ending.size > 2
  require every c in ending { c is not ('/' | '\\' | ':' | 0) }
  claim is_inside_folder(name + ending)

  longer_parts(name, ending)
}

proof fn longer_parts(name: [u8], ending: [u8]) {
  require not ending.has('/')
  decreases name.size
  claim every part in (name + ending).parts('/') {
    name.parts('/').has(part) or part.size >= ending.size
  }

  end = name.find_or_end('/')
  if end < name.size {
    longer_parts(name[end + 1..], ending)
    prove name + ending == name[..end] + ['/'] + (name[end + 1..] + ending)
    parts_join(name[..end], '/', name[end + 1..] + ending)
  } else {
    parts_one(name + ending, '/')
  }
}

// However a row of a grid is split in two, the parts and the gap between them fill it exactly, as
// long as the row has room for its gaps. This doesn't rely on the formula for a span's width.
pub proof fn spans_fill_their_row(row: Px, count: Int, gap: Px, span: Int) {
  require 1 <= span < count, gap.units * (count - 1) <= row.units

  spec around = Exact { numerator: row.units, denominator: 1 }
  spec left = content_width(columns(count, gap, span), around)
  spec right = content_width(columns(count, gap, count - span), around)
  claim left.denominator == count and right.denominator == count
  claim left.numerator + gap.units * count + right.numerator == row.units * count
}
