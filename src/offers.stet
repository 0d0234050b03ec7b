// Gives each crop range its files.

import ./crop_ranges { CropRange, crop_ranges_of }
import ./image { File, Image, is_in_order }
import ./ladder { Ladder, ideal_width }
import ./layout { Container, Screens }
import ./length { Density }
import ./name { is_inside_folder }
import ./problem { Problem }
import ./region { Side }
import ./sizes { Sizes }

// What the markup says of one crop range.
pub data Offer {
  crop_range: CropRange,
  sizes_text: Text,
  files: List<File>,  // by format, and then narrowest first
}

// Returns an offer for each crop range, in the markup's order, which is widest screens first.
pub fn offers_of(image: Image, layout: [Container], screens: Screens, ladder: Ladder) -> List<Offer>
    fails Problem {
  claim if succeeds { image.has_usable_crops() and result.size > 0 }
  claim if succeeds { is_inside_folder(image.name) and image.has_usable_formats() }
  claim if succeeds {
    crop_ranges = crop_ranges_of(image, layout, screens)
    result.size == crop_ranges.size
      and every at, offer in result { offer.crop_range == crop_ranges[at] }
  }

  // A crop range is a picture of its own, as if its screens were the supported ones and its region
  // were the source.
  claim if succeeds {
    every offer in result {
      offer.crop_range.sizes == Sizes(layout, offer.crop_range.screens)
        and offer.crop_range.sizes.is_ever_above_zero()
        and offer.crop_range.sizes.follows(layout, offer.crop_range.screens)
        and offer.sizes_text == offer.crop_range.sizes.text()
        and offer.has_files_of(image, widths_of(image, offer.crop_range, ladder))
    }
  }

  image.check_crops()
  crop_ranges = crop_ranges_of(image, layout, screens)
  if crop_ranges.is_empty() { fail :never_visible }

  var offers = List<Offer>()
  for at, crop_range in take crop_ranges {
    invariant offers.size == at and every done, offer in offers {
      offer.crop_range == crop_ranges_of(image, layout, screens)[done]
    }

    invariant at == 0 or is_inside_folder(image.name) and image.has_usable_formats()

    offers.push(offer_of(image, crop_range, ladder))
  }

  offers
}

fn offer_of(image: Image, take crop_range: CropRange, ladder: Ladder) -> Offer fails Problem {
  proved require crop_range.sizes.is_ever_above_zero()
  claim succeeds == image.can_be_offered_at(
    (old crop_range).region,
    widest_needs(old crop_range, ladder.densities),
  )
  claim never fails :never_visible
  claim if succeeds {
    result.crop_range == old crop_range
      and result.sizes_text == result.crop_range.sizes.text()
      and result.has_files_of(image, widths_of(image, result.crop_range, ladder))
  }

  widths = widths_of(image, crop_range, ladder)
  files = image.files_of(crop_range.region, widths)
  prove image.formats.size > 0 and image.formats.has(image.formats[0]) and widths.has(widths[0])
  prove files.size > 0
  Offer { sizes_text: crop_range.sizes.text(), crop_range, files }
}

// Returns the widths of a crop range's files, which are the same in every format.
pub fn widths_of(image: Image, crop_range: CropRange, ladder: Ladder) -> List<Side> {
  proved require crop_range.sizes.is_ever_above_zero()

  spec region = crop_range.region
  claim result.size > 0

  // Rounding never takes a file past a format's limit.
  claim image.can_be_offered_at(region, result)
    == image.can_be_offered_at(region, widest_needs(crop_range, ladder.densities))

  // Each is a multiple of the step, wherever it can be.
  claim every width in result {
    ladder.is_round_enough(width, region.width, image.max_file_width(region))
  }

  max_width = image.max_file_width(crop_range.region)
  ladder.widths_within(crop_range.sizes, crop_range.region.width, max_width)
}

// Returns the files once each, in the order that they're first offered. Two offers share files when
// a crop comes back.
pub fn distinct_files(take offers: List<Offer>) -> List<File> {
  claim every file in result {
    any offer in old offers { offer.files.has(file) }
  }

  claim every offer in old offers {
    every file in offer.files { result.has(file) }
  }

  claim if (old offers).size == 1 {
    result == (old offers)[0].files
  } else {
    every at, file in result {
      every earlier in 0..at { result[earlier] != file }
    }
  }

  // One offer has no repeats, so this saves copying and hashing each of its files.
  if offers.size == 1 { return offers.remove(0).files }
  Set.of(offers.flat_map(offer => offer.files)).into_list()
}

// The file width that each range of the sizes needs on its widest screen, at each density.
pub spec fn widest_needs(crop_range: CropRange, densities: [Density]) -> [Side] {
  crop_range.sizes.ranges.flat_map(range => {
    densities.map(density => {
      Side(ideal_width(range, range.screens.max, density, crop_range.region.width))
    })
  })
}

// Whether the files show the offer's region in each format at each of the widths, once each.
pub spec fn Offer.has_files_of(self, image: Image, widths: [Side]) -> Bool {
  @files.size > 0
    and image.is_offered_at(widths, @files)
    and is_in_order(@files)
    and every file in @files {
      file.region == @crop_range.region
        and image.is_resized_to(file)
        and widths.has(file.width)
        and file.width <= file.region.width
        and file.height <= file.region.height
    }
}
