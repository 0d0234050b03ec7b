// The lemmas behind proved.stet's promises about the file that a browser takes.

part of proved

proof fn every_format_has_a_file(image: Image, offer: Offer, widths: [Side]) {
  require offer.has_files_of(image, widths)
  claim every format in image.formats {
    any file in offer.files { file.format == format }
  }
}

// Every format has the whole ladder, so a browser chooses as it would from the ladder itself.
proof fn each_format_chooses_as_the_ladder_does(
  image: Image,
  offer: Offer,
  widths: [Side],
  ladder: Ladder,
  declared: Length,
  screen: Px,
  density: Density,
) {
  require offer.has_files_of(image, widths)
  require every width in widths {
    if is_taken(width, widths, declared, screen, density) {
      ladder.suits(width, declared, screen, density, offer.crop_range.region.width)
    }
  }

  claim every file in offer.files {
    if is_taken(file.width, widths_in(offer.files, file.format), declared, screen, density) {
      ladder.suits(file.width, declared, screen, density, file.region.width)
    }
  }

  prove every file in offer.files {
    every width in widths { widths_in(offer.files, file.format).has(width) }
  } by {
    has_every_width(image, widths, offer.files, file.format)
  }
}

proof fn has_every_width(image: Image, widths: [Side], files: [File], format: Format) {
  require image.is_offered_at(widths, files), image.formats.has(format)
  claim every width in widths { widths_in(files, format).has(width) }
}
