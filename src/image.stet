// A source image. Each of this module's parts has one subject, with its code and then its specs.

part image/crops, image/formats, image/paths, image/files

import ./crop { Crop, Crops, Point }
import ./layout { Px }
import ./name { is_inside_folder, stays_in_folder }
import ./problem { Problem }
import ./region { Region, Side }

pub data Image {
  name: Text,   // a relative path with no extension, such as "photos/harbor"
  width: Side,  // of the source
  height: Side,
  alt: Text,              // what the image shows, or "" if it's only decoration
  formats: List<Format>,  // those to offer, in any order
  crops: Crops = Crops(:whole),
  focus: Point? = none,  // where a ratio's region is centered, if not on the source's center
}

pub fn Image.whole_source(self) -> Region {
  Region { left: 0, top: 0, width: @width, height: @height }
}
