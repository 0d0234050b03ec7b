// The harms that a user is safe from, stated of the calls that a user makes.

import ./responsive { Container, Density, File, Format, Image, Options, Px, Side, columns, picture }
import ./src/element { a_picture_reads_back, reads_as_picture }
import ./src/image { is_in_order, is_inside_folder }
import ./src/ladder { is_taken }
import ./src/layout { Exact, content_width, described_width }
import ./src/ranges { offers_of }
import ./src/sizes { first_match }
import ./src/tags { children }

// A browser finds its condition, and then chooses among the files of one format. Whichever file it
// takes is sharp and not wasteful.
pub proof fn a_browser_takes_a_suitable_file(
  image: Image,
  layout: [Container],
  options: Options,
  screen: Px,
  density: Density,
) {
  require options.screens.has(screen), options.ladder.densities.has(density)

  claim if picture(image, layout, options) returns found {
    first_match(found.sizes.ranges, screen) is some(at) and every file in found.files {
      declared = found.sizes.ranges[at].width
      choices = widths_in(found.files, file.format)
      if is_taken(file.width, choices, declared, screen, density) {
        options.ladder.suits(file.width, declared, screen, density, image.width)
      }
    }
  }

  if picture(image, layout, options) returns found {
    widths = options.ladder.widths(found.sizes, image.width)

    // Every format has the whole ladder, so a browser chooses as it would from the ladder itself.
    prove every file in found.files {
      every width in widths { widths_in(found.files, file.format).has(width) }
    } by {
      has_every_width(image, widths, found.files, file.format)
    }

    if first_match(found.sizes.ranges, screen) is some(at) {
      declared = found.sizes.ranges[at].width
      prove found.sizes.ranges[at].screens.has(screen)
      prove every file in found.files {
        if is_taken(file.width, widths_in(found.files, file.format), declared, screen, density) {
          is_taken(file.width, widths, declared, screen, density)
        }
      }

      prove every width in widths {
        if is_taken(width, widths, declared, screen, density) {
          options.ladder.suits(width, declared, screen, density, image.width)
        }
      }
    }
  }
}

spec fn widths_in(files: [File], format: Format) -> [Side] {
  claim every file in files { file.format != format or result.has(file.width) }

  files.filter(file => file.format == format).map(file => file.width)
}

proof fn has_every_width(image: Image, widths: [Side], files: [File], format: Format) {
  require image.is_offered_at(widths, files), image.formats.has(format)
  claim every width in widths { widths_in(files, format).has(width) }
}

// An image that's a pixel wide on some supported screen isn't refused as never visible.
pub proof fn a_visible_image_gets_files(
  image: Image,
  layout: [Container],
  options: Options,
  screen: Px,
) {
  spec shown = described_width(layout, screen)

  require options.screens.has(screen), shown.numerator >= Px(1).units * shown.denominator

  claim not picture(image, layout, options) fails :never_visible
}

// No name, description, class or address can add a tag or an attribute, or leave one open.
pub proof fn no_text_breaks_the_markup(image: Image, layout: [Container], options: Options) {
  claim if picture(image, layout, options) returns found {
    reads_as_picture(
      found.markup,
      children(offers_of(image, layout, options.screens, options.ladder), image.alt, options),
    )
  }

  if picture(image, layout, options) returns found {
    a_picture_reads_back(
      children(offers_of(image, layout, options.screens, options.ladder), image.alt, options)
    )
  }
}

// Each element offers one run of files. Every file is offered once, no element is hidden behind one
// of the same format or one that every browser reads, and the one <img> comes last.
pub proof fn every_element_gets_its_turn(image: Image, layout: [Container], options: Options) {
  claim if picture(image, layout, options) returns found {
    runs = found.files.chunks_by(file => file.format)
    elements =
      children(offers_of(image, layout, options.screens, options.ladder), image.alt, options)
    runs.size > 0 and runs.flat_map(run => run) == found.files and every at, run in runs {
      (elements[at].name == "img") == (at == runs.size - 1)
        and (every file in run { file.format == run[0].format })
        and every earlier in 0..at {
          runs[earlier][0].format != run[0].format and not runs[earlier][0].format.is_universal
        }
    }
  }

  if picture(image, layout, options) returns found {
    runs_of_ordered_files(found.files)
    runs = found.files.chunks_by(file => file.format)
    elements =
      children(offers_of(image, layout, options.screens, options.ladder), image.alt, options)
    prove found.files.size > 0
    prove every run in runs { image.formats.has(run[0].format) }
    prove every a in image.formats {
      every b in image.formats { Int(a) >= Int(b) or not a.is_universal }
    }

    prove every at, run in runs {
      (run[0].format == found.files[found.files.size - 1].format) == (at == runs.size - 1)
    }

    prove every at, run in runs { (elements[at].name == "img") == (at == runs.size - 1) }
  }
}

proof fn runs_of_ordered_files(files: [File]) {
  require is_in_order(files)
  decreases files.size

  spec runs = files.chunks_by(file => file.format)
  claim runs.flat_map(run => run) == files
  claim every run in runs {
    files.has(run[0]) and every file in run { file.format == run[0].format }
  }

  claim every at, run in runs {
    every earlier in 0..at { Int(runs[earlier][0].format) < Int(run[0].format) }
  }

  claim if files.last() is some(last) { runs[runs.size - 1][0].format == last.format }

  if runs.first() is some(first) {
    rest = files[first.size..]
    runs_of_ordered_files(rest)
    prove runs == [first] + rest.chunks_by(file => file.format)
    prove every file in first { file.format == files[0].format }
    prove rest.size == 0 or rest[0].format != files[0].format
    prove every file in rest { Int(files[0].format) < Int(file.format) }
  }
}

// No file is written outside the folder, or over another file of the same picture.
pub proof fn files_are_safe_to_write(image: Image, layout: [Container], options: Options) {
  claim if picture(image, layout, options) returns found {
    every file in found.files { is_inside_folder(file.path) }
  }

  claim if picture(image, layout, options) returns found {
    every at, file in found.files {
      every earlier in 0..at { found.files[earlier].path != file.path }
    }
  }

  if picture(image, layout, options) returns found {
    prove every file in found.files { is_inside_folder(file.path) } by {
      ending = "-" + signed_decimal(file.width) + "." + file.format.extension
      a_longer_name_stays_inside(image.name, ending)
    }
  }
}

proof fn a_longer_name_stays_inside(name: [u8], ending: [u8]) {
  require is_inside_folder(name), ending.size > 2
  require every c in ending { c is not ('/' | '\\' | ':' | 0) }
  claim is_inside_folder(name + ending)

  longer_parts(name, ending)
}

proof fn longer_parts(name: [u8], ending: [u8]) {
  require not ending.has('/')
  decreases name.size
  claim every part in (name + ending).parts('/') {
    name.parts('/').has(part) or part.size >= ending.size
  }

  end = name.find_or_end('/')
  if end < name.size { longer_parts(name[end + 1..], ending) }
}

// However a row of a grid is split in two, the parts and the gap between them fill it exactly, as
// long as the row has room for its gaps. This doesn't rely on the formula for a span's width.
pub proof fn spans_fill_their_row(row: Px, count: Int, gap: Px, span: Int) {
  require 1 <= span < count, gap.units * (count - 1) <= row.units

  spec around = Exact { numerator: row.units, denominator: 1 }
  spec left = content_width(columns(count, gap, span), around)
  spec right = content_width(columns(count, gap, count - span), around)
  claim left.denominator == count and right.denominator == count
  claim left.numerator + gap.units * count + right.numerator == row.units * count
}
