// What a user is promised, stated of the calls that a user makes. `picture` claims that its markup,
// files and ranges are made from what `offers_of` returns.
//
// Each promise is its `require` and `claim` lines. Any lines below those are only for the prover,
// and call the lemmas in proofs/.

part proofs/choice, proofs/elements, proofs/paths

import ./responsive {
  Container, Crops, Density, File, Format, Image, Length, Options, Px, Region, Side, WidthStep,
  columns, picture,
}
import ./src/element { a_picture_reads_back, reads_as_picture }
import ./src/image { before_number, ends_like_a_region, is_in_order, label_of }
import ./src/ladder { Ladder, is_taken }
import ./src/layout { Exact, content_width, is_at_least_a_pixel_wide }
import ./src/name { is_inside_folder }
import ./src/offers { Offer, offers_of, widths_of }
import ./src/sizes { first_match }
import ./src/tags { children, narrowest_children }

// The file that a browser takes.

// A browser finds its crop range and its condition, and then chooses among the files of one format.
// The width that it reads is the layout's, and whichever file it takes is sharp and not wasteful.
pub proof fn a_browser_takes_a_suitable_file(
  image: Image,
  layout: [Container],
  options: Options,
  screen: Px,
  density: Density,
) {
  require options.screens.has(screen), options.ladder.densities.has(density)

  claim if offers_of(image, layout, options.screens, options.ladder) returns offers {
    offer = offers[taken_offer(offers, screen)]
    offer.crop_range.sizes.follows(layout, offer.crop_range.screens)
      and first_match(offer.crop_range.sizes.ranges, screen) is some(at)
      and every file in offer.files {
        declared = offer.crop_range.sizes.ranges[at].width
        choices = widths_in(offer.files, file.format)
        if is_taken(file.width, choices, declared, screen, density) {
          options.ladder.suits(file.width, declared, screen, density, file.region.width)
        }
      }
  }

  a_browser_finds_its_range(image, layout, options, screen)
  if offers_of(image, layout, options.screens, options.ladder) returns offers {
    offer = offers[taken_offer(offers, screen)]
    sizes = offer.crop_range.sizes
    widths = widths_of(image, offer.crop_range, options.ladder)
    if first_match(sizes.ranges, screen) is some(at) {
      each_format_chooses_as_the_ladder_does(
        image,
        offer,
        widths,
        options.ladder,
        sizes.ranges[at].width,
        screen,
        density,
      )
    }
  }
}

// Whichever of the formats a browser reads, its crop range has a file for it, so it never goes on
// to another. Every file there is of the crop that was asked for.
pub proof fn a_browser_takes_the_right_crop(
  image: Image,
  layout: [Container],
  options: Options,
  screen: Px,
) {
  require options.screens.has(screen), is_at_least_a_pixel_wide(layout, screen)

  claim if offers_of(image, layout, options.screens, options.ladder) returns offers {
    files = offers[taken_offer(offers, screen)].files
    (every format in image.formats {
      any file in files { file.format == format }
    }) and every file in files { image.asks_for(file.region, screen) }
  }

  a_browser_finds_its_range(image, layout, options, screen)
  if offers_of(image, layout, options.screens, options.ladder) returns offers {
    offer = offers[taken_offer(offers, screen)]
    every_format_has_a_file(image, offer, widths_of(image, offer.crop_range, options.ladder))
    prove image.asks_for(offer.crop_range.region, screen)
  }
}

// A browser goes by the one crop range that has its screen.
pub proof fn a_browser_finds_its_range(
  image: Image,
  layout: [Container],
  options: Options,
  screen: Px,
) {
  require options.screens.has(screen)

  claim if offers_of(image, layout, options.screens, options.ladder) returns offers {
    0 <= taken_offer(offers, screen) < offers.size and every at, offer in offers {
      offer.crop_range.screens.has(screen) == (at == taken_offer(offers, screen))
    }
  }
}

// The markup.

// No name, description, class or address can add a tag or an attribute, or leave one open.
pub proof fn no_text_breaks_the_markup(image: Image, layout: [Container], options: Options) {
  claim if picture(image, layout, options) returns found {
    offers = offers_of(image, layout, options.screens, options.ladder)
    reads_as_picture(found.markup, children(offers, image.alt, options))
  }

  if offers_of(image, layout, options.screens, options.ladder) returns offers {
    a_picture_reads_back(children(offers, image.alt, options))
  }
}

// No crop range is hidden behind a wider one: a browser takes each on its narrowest screen.
pub proof fn every_range_gets_its_turn(image: Image, layout: [Container], options: Options) {
  claim if offers_of(image, layout, options.screens, options.ladder) returns offers {
    every at, offer in offers {
      options.screens.has(offer.crop_range.screens.min)
        and taken_offer(offers, offer.crop_range.screens.min) == at
    }
  }
}

// Each element has one run of an offer's files. In an offer, every file is given once, and no
// element is hidden behind one of the same format or one that every browser reads. The one <img>
// comes last.
pub proof fn every_element_gets_its_turn(image: Image, layout: [Container], options: Options) {
  claim if offers_of(image, layout, options.screens, options.ladder) returns offers {
    every offer in offers { takes_turns(offer.files) }
  }

  claim if offers_of(image, layout, options.screens, options.ladder) returns offers {
    elements = children(offers, image.alt, options)
    elements.size > 0
      and every at, element in elements { (element.name == "img") == (at == elements.size - 1) }
  }

  if offers_of(image, layout, options.screens, options.ladder) returns offers {
    prove every offer in offers { takes_turns(offer.files) } by {
      formats_take_turns(image, offer.files)
    }

    the_img_is_last(offers[offers.size - 1], image.alt, options)
  }
}

// With no crops there's one crop range, of the whole source, and its files are the picture's.
pub proof fn no_crops_give_one_range(image: Image, layout: [Container], options: Options) {
  require image.crops == Crops(:whole)

  claim if picture(image, layout, options) returns found {
    offers_of(image, layout, options.screens, options.ladder) is [only]
      and only.crop_range.screens == options.screens
      and only.crop_range.region == image.whole_source()
      and only.crop_range.sizes == found.sizes
      and only.files == found.files
  }
}

// The files to write.

// No file is written outside the folder, or over another file of the same picture.
pub proof fn files_are_safe_to_write(image: Image, layout: [Container], options: Options) {
  claim if picture(image, layout, options) returns found {
    every file in found.files { is_inside_folder(file.path) }
  }

  claim if picture(image, layout, options) returns found {
    every at, file in found.files {
      every earlier in 0..at { found.files[earlier].path != file.path }
    }
  }

  if picture(image, layout, options) returns found {
    prove every file in found.files { image.is_resized_to(file) }
    paths_stay_inside(image, found.files)
    distinct_files_have_distinct_paths(image, found.files)
  }
}

// No file is written over one of an image that has another name.
pub proof fn different_names_share_no_path(
  a: Image,
  a_layout: [Container],
  a_options: Options,
  b: Image,
  b_layout: [Container],
  b_options: Options,
) {
  require a.name != b.name

  claim if picture(a, a_layout, a_options) returns a_found
      and picture(b, b_layout, b_options) returns b_found {
    every a_file in a_found.files {
      every b_file in b_found.files { a_file.path != b_file.path }
    }
  }

  if picture(a, a_layout, a_options) returns a_found
      and picture(b, b_layout, b_options) returns b_found {
    // Each path is its image's name and then an ending, and the same goes for the other image.
    prove every file in a_found.files { a.is_resized_to(file) }
    prove every file in b_found.files { b.is_resized_to(file) }
    other_names_give_other_paths(a, a_found.files, b, b_found.files)
  }
}

// Refusals, and the step.

// An image that's a pixel wide on some supported screen isn't refused as never visible.
pub proof fn a_visible_image_gets_files(
  image: Image,
  layout: [Container],
  options: Options,
  screen: Px,
) {
  require options.screens.has(screen), is_at_least_a_pixel_wide(layout, screen)

  claim not picture(image, layout, options) fails :never_visible
}

// An image that gets a picture with one step isn't refused with any other.
pub proof fn a_step_never_decides_a_refusal(
  image: Image,
  layout: [Container],
  options: Options,
  step: WidthStep,
) {
  spec stepped = Options { ..options, ladder: Ladder { ..options.ladder, step } }
  claim if picture(image, layout, options) returns _ { not picture(image, layout, stepped) fails _ }
}

// The step changes no sizes, no crop range's screens and no region, in the result or in the markup.
pub proof fn a_step_changes_only_files(
  image: Image,
  layout: [Container],
  options: Options,
  step: WidthStep,
) {
  spec stepped = Options { ..options, ladder: Ladder { ..options.ladder, step } }
  claim if picture(image, layout, options) returns a and picture(image, layout, stepped) returns b {
    a.sizes == b.sizes and a.ranges == b.ranges
  }

  claim if offers_of(image, layout, options.screens, options.ladder) returns a
      and offers_of(image, layout, stepped.screens, stepped.ladder) returns b {
    a.size == b.size and every at, offer in a {
      offer.crop_range == b[at].crop_range and offer.sizes_text == b[at].sizes_text
    }
  }
}

// The layout.

// However a row of a grid is split in two, the parts and the gap between them fill it exactly, as
// long as the row has room for its gaps. This doesn't rely on the formula for a span's width.
pub proof fn spans_fill_their_row(row: Px, count: Int, gap: Px, span: Int) {
  require 1 <= span < count, gap.units * (count - 1) <= row.units

  spec around = Exact { numerator: row.units, denominator: 1 }
  spec left = content_width(columns(count, gap, span), around)
  spec right = content_width(columns(count, gap, count - span), around)
  claim left.denominator == count and right.denominator == count
  claim left.numerator + gap.units * count + right.numerator == row.units * count
}

// The terms that the promises use.

// The position of the offer whose elements a browser chooses among: the first whose media matches,
// or else the last, which has none.
spec fn taken_offer(offers: [Offer], screen: Px) -> Int {
  offers[..max(0, offers.size - 1)].find_where(offer => offer.crop_range.screens.min <= screen)
    else offers.size - 1
}

// The widths that a browser chooses among, if it reads this format.
spec fn widths_in(files: [File], format: Format) -> [Side] {
  claim every file in files { file.format != format or result.has(file.width) }

  files.filter(file => file.format == format).map(file => file.width)
}

// Whether the files fall into runs of one format, each of which some browser would reach.
spec fn takes_turns(files: [File]) -> Bool {
  runs = files.chunks_by(file => file.format)
  runs.size > 0 and runs.flat_map(run => run) == files and every at, run in runs {
    (every file in run { file.format == run[0].format }) and every earlier in 0..at {
      runs[earlier][0].format != run[0].format and not runs[earlier][0].format.is_universal
    }
  }
}
