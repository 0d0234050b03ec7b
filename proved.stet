// The harms that a user is safe from, stated of the calls that a user makes. `picture` claims that
// its markup, files and ranges are made from what `offers_of` returns.

import ./responsive {
  Container, Crops, Density, File, Format, Image, Options, Px, Region, Side, WidthStep, columns,
  picture,
}
import ./src/element { a_picture_reads_back, reads_as_picture }
import ./src/image { before_number, ends_like_a_region, is_in_order, label_of }
import ./src/ladder { Ladder, is_taken }
import ./src/layout { Exact, content_width, is_at_least_a_pixel_wide }
import ./src/name { is_inside_folder }
import ./src/offers as ranges { Offer, offers_of, widths_of }
import ./src/sizes { first_match }
import ./src/tags { children, narrowest_children }

// The position of the offer whose elements a browser chooses among: the first whose media matches,
// or else the last, which has none.
spec fn taken_offer(offers: [Offer], screen: Px) -> Int {
  offers[..max(0, offers.size - 1)].find_where(offer => offer.crop_range.screens.min <= screen)
    else offers.size - 1
}

// A browser goes by the one crop range that has its screen.
pub proof fn a_browser_finds_its_range(
  image: Image,
  layout: [Container],
  options: Options,
  screen: Px,
) {
  require options.screens.has(screen)

  claim if offers_of(image, layout, options.screens, options.ladder) returns offers {
    0 <= taken_offer(offers, screen) < offers.size and every at, offer in offers {
      offer.crop_range.screens.has(screen) == (at == taken_offer(offers, screen))
    }
  }
}

// Whichever of the formats a browser reads, its crop range has a file for it, so it never goes on
// to another. Every file there is of the crop that was asked for.
pub proof fn a_browser_takes_the_right_crop(
  image: Image,
  layout: [Container],
  options: Options,
  screen: Px,
) {
  require options.screens.has(screen), is_at_least_a_pixel_wide(layout, screen)

  claim if offers_of(image, layout, options.screens, options.ladder) returns offers {
    files = offers[taken_offer(offers, screen)].files
    (every format in image.formats {
      any file in files { file.format == format }
    }) and every file in files { image.asks_for(file.region, screen) }
  }

  a_browser_finds_its_range(image, layout, options, screen)
  if offers_of(image, layout, options.screens, options.ladder) returns offers {
    offer = offers[taken_offer(offers, screen)]
    widths = widths_of(image, offer.crop_range, options.ladder)
    prove offer.has_files_of(image, widths) and widths.has(offer.files[0].width)
    prove image.asks_for(offer.crop_range.region, screen)
  }
}

// A browser finds its crop range and its condition, and then chooses among the files of one format.
// The width that it reads is the layout's, and whichever file it takes is sharp and not wasteful.
pub proof fn a_browser_takes_a_suitable_file(
  image: Image,
  layout: [Container],
  options: Options,
  screen: Px,
  density: Density,
) {
  require options.screens.has(screen), options.ladder.densities.has(density)

  claim if offers_of(image, layout, options.screens, options.ladder) returns offers {
    offer = offers[taken_offer(offers, screen)]
    offer.crop_range.sizes.follows(layout, offer.crop_range.screens)
      and first_match(offer.crop_range.sizes.ranges, screen) is some(at)
      and every file in offer.files {
        declared = offer.crop_range.sizes.ranges[at].width
        choices = widths_in(offer.files, file.format)
        if is_taken(file.width, choices, declared, screen, density) {
          options.ladder.suits(file.width, declared, screen, density, file.region.width)
        }
      }
  }

  a_browser_finds_its_range(image, layout, options, screen)
  if offers_of(image, layout, options.screens, options.ladder) returns offers {
    offer = offers[taken_offer(offers, screen)]
    sizes = offer.crop_range.sizes
    widths = widths_of(image, offer.crop_range, options.ladder)
    prove offer.crop_range.screens.has(screen) and offer.has_files_of(image, widths)

    // Every format has the whole ladder, so a browser chooses as it would from the ladder itself.
    prove every file in offer.files {
      every width in widths { widths_in(offer.files, file.format).has(width) }
    } by {
      has_every_width(image, widths, offer.files, file.format)
    }

    if first_match(sizes.ranges, screen) is some(at) {
      declared = sizes.ranges[at].width
      prove every file in offer.files {
        if is_taken(file.width, widths_in(offer.files, file.format), declared, screen, density) {
          is_taken(file.width, widths, declared, screen, density)
        }
      }

      prove every width in widths {
        if is_taken(width, widths, declared, screen, density) {
          options.ladder.suits(width, declared, screen, density, offer.crop_range.region.width)
        }
      }
    }
  }
}

spec fn widths_in(files: [File], format: Format) -> [Side] {
  claim every file in files { file.format != format or result.has(file.width) }

  files.filter(file => file.format == format).map(file => file.width)
}

proof fn has_every_width(image: Image, widths: [Side], files: [File], format: Format) {
  require image.is_offered_at(widths, files), image.formats.has(format)
  claim every width in widths { widths_in(files, format).has(width) }
}

// An image that's a pixel wide on some supported screen isn't refused as never visible.
pub proof fn a_visible_image_gets_files(
  image: Image,
  layout: [Container],
  options: Options,
  screen: Px,
) {
  require options.screens.has(screen), is_at_least_a_pixel_wide(layout, screen)

  claim not picture(image, layout, options) fails :never_visible
}

// With no crops there's one crop range, of the whole source, and its files are the picture's.
pub proof fn no_crops_give_one_range(image: Image, layout: [Container], options: Options) {
  require image.crops == Crops(:whole)

  claim if picture(image, layout, options) returns found {
    offers_of(image, layout, options.screens, options.ladder) is [only]
      and only.crop_range.screens == options.screens
      and only.crop_range.region == image.whole_source()
      and only.crop_range.sizes == found.sizes
      and only.files == found.files
  }
}

// The step changes no sizes, no crop range's screens and no region, in the result or in the markup.
pub proof fn a_step_changes_only_files(
  image: Image,
  layout: [Container],
  options: Options,
  step: WidthStep,
) {
  spec stepped = Options { ..options, ladder: Ladder { ..options.ladder, step } }
  claim if picture(image, layout, options) returns a and picture(image, layout, stepped) returns b {
    a.sizes == b.sizes and a.ranges == b.ranges
  }

  claim if offers_of(image, layout, options.screens, options.ladder) returns a
      and offers_of(image, layout, stepped.screens, stepped.ladder) returns b {
    a.size == b.size and every at, offer in a {
      offer.crop_range == b[at].crop_range
        and offer.media_text == b[at].media_text
        and offer.sizes_text == b[at].sizes_text
    }
  }
}

// An image that gets a picture with one step isn't refused with any other.
pub proof fn a_step_never_decides_a_refusal(
  image: Image,
  layout: [Container],
  options: Options,
  step: WidthStep,
) {
  spec stepped = Options { ..options, ladder: Ladder { ..options.ladder, step } }
  claim if picture(image, layout, options) returns _ { not picture(image, layout, stepped) fails _ }
}

// No name, description, class or address can add a tag or an attribute, or leave one open.
pub proof fn no_text_breaks_the_markup(image: Image, layout: [Container], options: Options) {
  claim if picture(image, layout, options) returns found {
    offers = offers_of(image, layout, options.screens, options.ladder)
    reads_as_picture(found.markup, children(offers, image.alt, options))
  }

  if offers_of(image, layout, options.screens, options.ladder) returns offers {
    a_picture_reads_back(children(offers, image.alt, options))
  }
}

// No crop range is hidden behind a wider one: a browser takes each on its narrowest screen.
pub proof fn every_range_gets_its_turn(image: Image, layout: [Container], options: Options) {
  claim if offers_of(image, layout, options.screens, options.ladder) returns offers {
    every at, offer in offers {
      options.screens.has(offer.crop_range.screens.min)
        and taken_offer(offers, offer.crop_range.screens.min) == at
    }
  }
}

// Each element has one run of an offer's files. In an offer, every file is given once, and no
// element is hidden behind one of the same format or one that every browser reads. The one <img>
// comes last.
pub proof fn every_element_gets_its_turn(image: Image, layout: [Container], options: Options) {
  claim if offers_of(image, layout, options.screens, options.ladder) returns offers {
    every offer in offers { takes_turns(offer.files) }
  }

  claim if offers_of(image, layout, options.screens, options.ladder) returns offers {
    elements = children(offers, image.alt, options)
    elements.size > 0
      and every at, element in elements { (element.name == "img") == (at == elements.size - 1) }
  }

  if offers_of(image, layout, options.screens, options.ladder) returns offers {
    prove every offer in offers { takes_turns(offer.files) } by {
      formats_take_turns(image, offer.files)
    }

    the_img_is_last(offers[offers.size - 1], image.alt, options)
  }
}

spec fn takes_turns(files: [File]) -> Bool {
  runs = files.chunks_by(file => file.format)
  runs.size > 0 and runs.flat_map(run => run) == files and every at, run in runs {
    (every file in run { file.format == run[0].format }) and every earlier in 0..at {
      runs[earlier][0].format != run[0].format and not runs[earlier][0].format.is_universal
    }
  }
}

proof fn formats_take_turns(image: Image, files: [File]) {
  require image.has_usable_formats(), files.size > 0, is_in_order(files)
  require every file in files { image.formats.has(file.format) }
  claim takes_turns(files)

  runs_of_ordered_files(files)
}

proof fn the_img_is_last(offer: Offer, alt: [u8], options: Options) {
  require offer.files.size > 0, is_in_order(offer.files)

  spec elements = narrowest_children(offer, alt, options)
  claim elements.size > 0
    and every at, element in elements { (element.name == "img") == (at == elements.size - 1) }

  runs_of_ordered_files(offer.files)
}

proof fn runs_of_ordered_files(files: [File]) {
  require is_in_order(files)
  decreases files.size

  spec runs = files.chunks_by(file => file.format)
  claim runs.flat_map(run => run) == files
  claim every run in runs {
    files.has(run[0]) and every file in run { file.format == run[0].format }
  }

  claim every at, run in runs {
    every earlier in 0..at { Int(runs[earlier][0].format) < Int(run[0].format) }
  }

  claim if files.last() is some(last) { runs[runs.size - 1][0].format == last.format }

  if runs.first() is some(first) {
    rest = files[first.size..]
    runs_of_ordered_files(rest)
    prove runs == [first] + rest.chunks_by(file => file.format)
    prove every file in first { file.format == files[0].format }
    prove rest.size == 0 or rest[0].format != files[0].format
    prove every file in rest { Int(files[0].format) < Int(file.format) }
  }
}

// No file is written outside the folder, or over another file of the same picture.
pub proof fn files_are_safe_to_write(image: Image, layout: [Container], options: Options) {
  claim if picture(image, layout, options) returns found {
    every file in found.files { is_inside_folder(file.path) }
  }

  claim if picture(image, layout, options) returns found {
    every at, file in found.files {
      every earlier in 0..at { found.files[earlier].path != file.path }
    }
  }

  if picture(image, layout, options) returns found {
    prove every file in found.files { image.is_resized_to(file) }
    prove every file in found.files { is_inside_folder(file.path) } by {
      a_longer_name_stays_inside(image.name, image.path_ending(file))
    }

    prove every at, file in found.files {
      every earlier in 0..at { found.files[earlier] != file }
    }

    prove every at, file in found.files {
      every earlier in 0..at { found.files[earlier].path != file.path }
    } by {
      a_path_names_one_file(image, found.files[earlier], file)
    }
  }
}

proof fn a_path_names_one_file(image: Image, a: File, b: File) {
  require image.is_resized_to(a), image.is_resized_to(b)
  claim if a.path == b.path { a == b }

  if a.path == b.path {
    a_end = signed_decimal(a.width) + ['.'] + a.format.extension
    b_end = signed_decimal(b.width) + ['.'] + b.format.extension
    a_size = signed_decimal(a.region.height) + ['-'] + a_end
    b_size = signed_decimal(b.region.height) + ['-'] + b_end
    a_area = signed_decimal(a.region.width) + ['x'] + a_size
    b_area = signed_decimal(b.region.width) + ['x'] + b_size
    a_rest = signed_decimal(a.region.top) + ['-'] + a_area
    b_rest = signed_decimal(b.region.top) + ['-'] + b_area

    // The first number ends in a dash if the path gives a region, and otherwise in a dot.
    a_number_ends(a.region.left, '-', a_rest, b.width, '.', b.format.extension)

    // The same holds the other way around.
    a_number_ends(a.width, '.', a.format.extension, b.region.left, '-', b_rest)

    // Then the two paths agree one number at a time.
    a_number_ends(a.region.left, '-', a_rest, b.region.left, '-', b_rest)
    a_number_ends(a.region.top, '-', a_area, b.region.top, '-', b_area)

    // The region's width ends in an x.
    a_number_ends(a.region.width, 'x', a_size, b.region.width, 'x', b_size)

    // What's left is the region's height, and the file's own width.
    a_number_ends(a.region.height, '-', a_end, b.region.height, '-', b_end)
    a_number_ends(a.width, '.', a.format.extension, b.width, '.', b.format.extension)
    prove image.path_ending(a)
      == ['-']
        + if image.region_label(a.region).size == 0 {
          a_end
        } else {
          signed_decimal(a.region.left) + ['-'] + a_rest
        }

    prove image.path_ending(b)
      == ['-']
        + if image.region_label(b.region).size == 0 {
          b_end
        } else {
          signed_decimal(b.region.left) + ['-'] + b_rest
        }
  }
}

// No file is written over one of an image that has another name.
pub proof fn different_names_share_no_path(
  a: Image,
  a_layout: [Container],
  a_options: Options,
  b: Image,
  b_layout: [Container],
  b_options: Options,
) {
  require a.name != b.name

  claim if picture(a, a_layout, a_options) returns a_found
      and picture(b, b_layout, b_options) returns b_found {
    every a_file in a_found.files {
      every b_file in b_found.files { a_file.path != b_file.path }
    }
  }

  if picture(a, a_layout, a_options) returns a_found
      and picture(b, b_layout, b_options) returns b_found {
    prove every file in a_found.files { a.is_resized_to(file) }
    prove every file in b_found.files { b.is_resized_to(file) }
    prove every a_file in a_found.files {
      every b_file in b_found.files { a_file.path != b_file.path }
    } by {
      a_path_has_one_name(a, a_file, b, b_file)
    }
  }
}

// A path is read from its end: first the width and extension, and then the region, if it has one.
proof fn a_path_has_one_name(a: Image, a_file: File, b: Image, b_file: File) {
  require a.is_resized_to(a_file), b.is_resized_to(b_file)
  claim if a_file.path == b_file.path { a.name == b.name }

  a_stem = a.name + a.region_label(a_file.region)
  b_stem = b.name + b.region_label(b_file.region)
  a_end = signed_decimal(a_file.width) + "." + a_file.format.extension
  b_end = signed_decimal(b_file.width) + "." + b_file.format.extension
  prove a_file.path == a_stem + "-" + a_end and b_file.path == b_stem + "-" + b_end
  a_label_has_one_start(a.name, a_file.region, b.name, b_file.region)
  a_label_ends_like_a_region(a.name, b.name, b_file.region)
  a_label_ends_like_a_region(b.name, a.name, a_file.region)
}

proof fn a_label_has_one_start(a_name: [u8], a: Region, b_name: [u8], b: Region) {
  claim if a_name + label_of(a) == b_name + label_of(b) { a_name == b_name }
}

proof fn a_label_ends_like_a_region(name: [u8], start: [u8], region: Region) {
  require name.size <= 1 << 48
  claim if name == start + label_of(region) { ends_like_a_region(name) }

  left = start + "-" + signed_decimal(region.left)
  top = left + "-" + signed_decimal(region.top)
  width = top + "-" + signed_decimal(region.width)

  // The label's four numbers come off the end in turn.
  if name == start + label_of(region) {
    a_number_comes_off(name, width, 'x', region.height)
    a_number_comes_off(width, top, '-', region.width)
    a_number_comes_off(top, left, '-', region.top)
    a_number_comes_off(left, start, '-', region.left)
  }
}

proof fn a_number_comes_off(text: [u8], start: [u8], mark: u8, number: Int) {
  require text == start + [mark] + signed_decimal(number), text.size <= 1 << 48
  require number >= 0, mark is not '0'..='9'
  claim before_number(text, mark) == some(start)
}

// A number in a path ends at the first byte that isn't a digit.
proof fn a_number_ends(a: Int, a_mark: u8, a_rest: [u8], b: Int, b_mark: u8, b_rest: [u8]) {
  require a >= 0, b >= 0, a_mark is not '0'..='9', b_mark is not '0'..='9'

  spec a_text = signed_decimal(a) + [a_mark] + a_rest
  spec b_text = signed_decimal(b) + [b_mark] + b_rest
  claim if a_text == b_text { a == b and a_mark == b_mark and a_rest == b_rest }
}

proof fn a_longer_name_stays_inside(name: [u8], ending: [u8]) {
  require is_inside_folder(name), ending.size > 2
  require every c in ending { c is not ('/' | '\\' | ':' | 0) }
  claim is_inside_folder(name + ending)

  longer_parts(name, ending)
}

proof fn longer_parts(name: [u8], ending: [u8]) {
  require not ending.has('/')
  decreases name.size
  claim every part in (name + ending).parts('/') {
    name.parts('/').has(part) or part.size >= ending.size
  }

  end = name.find_or_end('/')
  if end < name.size { longer_parts(name[end + 1..], ending) }
}

// However a row of a grid is split in two, the parts and the gap between them fill it exactly, as
// long as the row has room for its gaps. This doesn't rely on the formula for a span's width.
pub proof fn spans_fill_their_row(row: Px, count: Int, gap: Px, span: Int) {
  require 1 <= span < count, gap.units * (count - 1) <= row.units

  spec around = Exact { numerator: row.units, denominator: 1 }
  spec left = content_width(columns(count, gap, span), around)
  spec right = content_width(columns(count, gap, count - span), around)
  claim left.denominator == count and right.denominator == count
  claim left.numerator + gap.units * count + right.numerator == row.units * count
}
