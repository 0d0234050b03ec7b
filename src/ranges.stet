// Gives each range of screens its own sizes and files.

import ./crop { Region }
import ./cuts { Cut, cuts_of }
import ./image { File, Image, Problem, is_in_order }
import ./ladder { Ladder, Side }
import ./layout { Container, Screens }
import ./sizes { Sizes }

// Some screens that show one region of the source.
pub data CropRange {
  screens: Screens,
  region: Region,
  sizes: Sizes,       // the widths that the markup declares on these screens
  files: List<File>,  // those that it offers there, by format and then narrowest first
}

// Returns the ranges in the markup's order, widest screens first.
pub fn crop_ranges(
  image: Image,
  layout: [Container],
  screens: Screens,
  ladder: Ladder,
) -> List<CropRange> fails Problem {
  image.check_crops()
  cuts = cuts_of(image, layout, screens)
  if cuts.is_empty() { fail :never_visible }

  var ranges = List<CropRange>()
  for cut in cuts { ranges.push(crop_range(image, layout, cut, ladder)) }
  ranges
}

fn crop_range(image: Image, layout: [Container], cut: Cut, ladder: Ladder) -> CropRange
    fails Problem {
  sizes = Sizes(layout, cut.screens)
  widths = ladder.widths(sizes, cut.region.width)
  if widths.is_empty() { fail :never_visible }

  CropRange {
    screens: cut.screens,
    region: cut.region,
    sizes,
    files: image.files_of(cut.region, widths),
  }
}

// Returns the ranges' files once each, in the order that they're first offered. Two ranges share
// files when a crop comes back.
pub fn distinct_files(ranges: [CropRange]) -> List<File> {
  if ranges is [only] { return only.files }
  Set.of(ranges.flat_map(range => range.files)).into_list()
}

// Whether the files are the range's region in each format at each of the widths, once each.
pub spec fn CropRange.has_files_of(self, image: Image, widths: [Side]) -> Bool {
  @files.size > 0
    and image.is_offered_at(widths, @files)
    and is_in_order(@files)
    and every file in @files {
      file.region == @region
        and image.is_resized_to(file)
        and widths.has(file.width)
        and file.width <= @region.width
        and file.height <= @region.height
    }
}
