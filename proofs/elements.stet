// The lemmas behind proved.stet's promise that every element gets its turn. Each element has one
// run of files of the same format.

part of proved

proof fn formats_take_turns(image: Image, files: [File]) {
  require image.has_usable_formats(), files.size > 0, is_in_order(files)
  require every file in files { image.formats.has(file.format) }
  claim takes_turns(files)

  runs_of_ordered_files(files)
}

proof fn the_img_is_last(offer: Offer, alt: [u8], options: Options) {
  require offer.files.size > 0, is_in_order(offer.files)

  spec elements = narrowest_children(offer, alt, options)
  claim elements.size > 0
    and every at, element in elements { (element.name == "img") == (at == elements.size - 1) }

  runs_of_ordered_files(offer.files)
}

proof fn runs_of_ordered_files(files: [File]) {
  require is_in_order(files)
  decreases files.size

  spec runs = files.chunks_by(file => file.format)
  claim runs.flat_map(run => run) == files
  claim every run in runs {
    files.has(run[0]) and every file in run { file.format == run[0].format }
  }

  claim every at, run in runs {
    every earlier in 0..at { Int(runs[earlier][0].format) < Int(run[0].format) }
  }

  claim if files.last() is some(last) { runs[runs.size - 1][0].format == last.format }

  if runs.first() is some(first) {
    rest = files[first.size..]
    runs_of_ordered_files(rest)
    prove runs == [first] + rest.chunks_by(file => file.format)
    prove every file in first { file.format == files[0].format }
    prove rest.size == 0 or rest[0].format != files[0].format
    prove every file in rest { Int(files[0].format) < Int(file.format) }
  }
}
