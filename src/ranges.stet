// Gives each range of screens its own sizes and files.

import ./crop { Region }
import ./cuts { Cut, cuts_of }
import ./image { File, Image, Problem, is_in_order, is_inside_folder }
import ./ladder { Ladder, Side, ideal_width }
import ./layout { Container, Px, Screens, is_shown }
import ./length { Density }
import ./sizes { Sizes }

// Some screens that show one region of the source, and the widths that the markup declares on them.
pub data CropRange { screens: Screens, region: Region, sizes: Sizes }

// What the markup says of one range.
pub data Offer {
  range: CropRange,
  media: Text,
  sizes: Text,
  files: List<File>,  // by format, and then narrowest first
}

// Returns an offer for each range, in the markup's order, which is widest screens first.
pub fn offers_of(image: Image, layout: [Container], screens: Screens, ladder: Ladder) -> List<Offer>
    fails Problem {
  claim if succeeds { image.has_usable_crops() and result.size > 0 }
  claim if succeeds { is_inside_folder(image.name) and image.has_usable_formats() }
  claim if succeeds {
    cuts = cuts_of(image, layout, screens)
    result.size == cuts.size and every at, offer in result {
      offer.range.screens == cuts[at].screens and offer.range.region == cuts[at].region
    }
  }

  // A range is a picture of its own, as if its screens were the supported ones and its region were
  // the source.
  claim if succeeds {
    every offer in result {
      offer.range.sizes == Sizes(layout, offer.range.screens)
        and offer.range.sizes.follows(layout, offer.range.screens)
        and offer.media == offer.range.screens.condition()
        and offer.sizes == offer.range.sizes.text()
        and offer.has_files_of(
          image,
          widths_of(image, offer.range.region, offer.range.sizes, ladder),
        )
    }
  }

  claim every screen: Px {
    if screens.has(screen) and is_shown(layout, screen) { never fails :never_visible }
  }

  image.check_crops()
  cuts = cuts_of(image, layout, screens)

  if cuts.is_empty() { fail :never_visible }

  var offers = List<Offer>()
  for at, cut in cuts {
    invariant offers.size == at and every done, offer in offers {
      offer.range.screens == cuts[done].screens and offer.range.region == cuts[done].region
    }

    offers.push(offer_of(image, layout, cut, ladder))
  }

  offers
}

fn offer_of(image: Image, layout: [Container], cut: Cut, ladder: Ladder) -> Offer fails Problem {
  spec ladder_widths = widths_of(image, cut.region, Sizes(layout, cut.screens), ladder)
  claim if succeeds {
    result.range.screens == cut.screens and result.range.region == cut.region
  }

  claim if succeeds { result.range.sizes == Sizes(layout, cut.screens) }
  claim if succeeds {
    result.media == cut.screens.condition() and result.sizes == result.range.sizes.text()
  }

  claim if succeeds { result.has_files_of(image, ladder_widths) }
  claim succeeds == can_offer(image, cut.region, Sizes(layout, cut.screens), ladder.densities)
  claim (fails :never_visible) == (ladder_widths.size == 0)
  claim if Sizes(layout, cut.screens).is_visible() { never fails :never_visible }
  claim every screen: Px {
    if cut.screens.has(screen) and is_shown(layout, screen) { never fails :never_visible }
  }

  sizes = Sizes(layout, cut.screens)
  widths = widths_of(image, cut.region, sizes, ladder)
  if widths.is_empty() { fail :never_visible }

  files = image.files_of(cut.region, widths)
  prove image.formats.size > 0 and image.formats.has(image.formats[0]) and widths.has(widths[0])
  prove files.size > 0
  range = CropRange { screens: cut.screens, region: cut.region, sizes }
  Offer { media: range.screens.condition(), sizes: range.sizes.text(), range, files }
}

// Returns the widths of a range's files, which are the same in every format.
pub fn widths_of(image: Image, region: Region, sizes: Sizes, ladder: Ladder) -> List<Side> {
  claim (result.size > 0 and image.can_be_offered_at(region, result))
    == can_offer(image, region, sizes, ladder.densities)

  // Each is a multiple of the step, wherever it can be.
  claim every width in result {
    ladder.is_round_enough(width, region.width, image.max_file_width(region))
  }

  ladder.widths_within(sizes, region.width, image.max_file_width(region))
}

// Returns the files once each, in the order that they're first offered. Two ranges share files when
// a crop comes back.
pub fn distinct_files(take offers: List<Offer>) -> List<File> {
  claim every file in result {
    any offer in old offers { offer.files.has(file) }
  }

  claim every offer in old offers {
    every file in offer.files { result.has(file) }
  }

  claim if (old offers).size == 1 {
    result == (old offers)[0].files
  } else {
    every at, file in result {
      every earlier in 0..at { result[earlier] != file }
    }
  }

  if offers.size == 1 { return offers.remove(0).files }
  Set.of(offers.flat_map(offer => offer.files)).into_list()
}

// Whether there's no reason to refuse a range. That goes by what its screens need, and not by how
// its files are rounded.
pub spec fn can_offer(image: Image, region: Region, sizes: Sizes, densities: [Density]) -> Bool {
  sizes.is_visible()
    and is_inside_folder(image.name)
    and image.has_usable_formats()
    and every range in sizes.ranges {
      every density in densities {
        image.formats_hold(region, ideal_width(range, range.screens.max, density, region.width))
      }
    }
}

// Whether the files are the range's region in each format at each of the widths, once each.
pub spec fn Offer.has_files_of(self, image: Image, widths: [Side]) -> Bool {
  @files.size > 0
    and image.is_offered_at(widths, @files)
    and is_in_order(@files)
    and every file in @files {
      file.region == @range.region
        and image.is_resized_to(file)
        and widths.has(file.width)
        and file.width <= file.region.width
        and file.height <= file.region.height
    }
}
