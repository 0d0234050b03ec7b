// The lemmas behind proved.stet's promises about paths.

part of proved

// The most bytes that a Stet text can hold. A proof's lists have no limit, so a lemma has to
// require this one before it passes a list to ordinary code, such as `ends_like_a_region`.
const longest_text = 1 << 48

proof fn paths_stay_inside(image: Image, files: [File]) {
  require is_inside_folder(image.name), every file in files { image.is_resized_to(file) }
  claim every file in files { is_inside_folder(file.path) } by {
    a_longer_name_stays_inside(image.name, image.path_ending(file))
  }
}

proof fn a_longer_name_stays_inside(name: [u8], ending: [u8]) {
  require is_inside_folder(name), ending.size > 2
  require every c in ending { c is not ('/' | '\\' | ':' | 0) }
  claim is_inside_folder(name + ending)

  longer_parts(name, ending)
}

proof fn longer_parts(name: [u8], ending: [u8]) {
  require not ending.has('/')
  decreases name.size
  claim every part in (name + ending).parts('/') {
    name.parts('/').has(part) or part.size >= ending.size
  }

  end = name.find_or_end('/')
  if end < name.size { longer_parts(name[end + 1..], ending) }
}

proof fn distinct_files_have_distinct_paths(image: Image, files: [File]) {
  require every at, file in files {
    image.is_resized_to(file) and every earlier in 0..at { files[earlier] != file }
  }

  claim every at, file in files {
    every earlier in 0..at { files[earlier].path != file.path }
  } by {
    same_path_means_same_file(image, files[earlier], file)
  }
}

// Within one image, a path is read from its start, one number at a time.
proof fn same_path_means_same_file(image: Image, a: File, b: File) {
  require image.is_resized_to(a), image.is_resized_to(b)
  claim if a.path == b.path { a == b }

  if a.path == b.path {
    a_end = signed_decimal(a.width) + ['.'] + a.format.extension
    b_end = signed_decimal(b.width) + ['.'] + b.format.extension
    a_size = signed_decimal(a.region.height) + ['-'] + a_end
    b_size = signed_decimal(b.region.height) + ['-'] + b_end
    a_area = signed_decimal(a.region.width) + ['x'] + a_size
    b_area = signed_decimal(b.region.width) + ['x'] + b_size
    a_rest = signed_decimal(a.region.top) + ['-'] + a_area
    b_rest = signed_decimal(b.region.top) + ['-'] + b_area

    // The first number ends in a dash if the path gives a region, and otherwise in a dot.
    a_number_ends(a.region.left, '-', a_rest, b.width, '.', b.format.extension)

    // The same holds the other way around.
    a_number_ends(a.width, '.', a.format.extension, b.region.left, '-', b_rest)

    // Then the two paths agree one number at a time.
    a_number_ends(a.region.left, '-', a_rest, b.region.left, '-', b_rest)
    a_number_ends(a.region.top, '-', a_area, b.region.top, '-', b_area)

    // The region's width ends in an x.
    a_number_ends(a.region.width, 'x', a_size, b.region.width, 'x', b_size)

    // What's left is the region's height, and the file's own width.
    a_number_ends(a.region.height, '-', a_end, b.region.height, '-', b_end)
    a_number_ends(a.width, '.', a.format.extension, b.width, '.', b.format.extension)
    prove image.path_ending(a)
      == ['-']
        + if image.region_label(a.region).size == 0 {
          a_end
        } else {
          signed_decimal(a.region.left) + ['-'] + a_rest
        }

    prove image.path_ending(b)
      == ['-']
        + if image.region_label(b.region).size == 0 {
          b_end
        } else {
          signed_decimal(b.region.left) + ['-'] + b_rest
        }
  }
}

// A number in a path ends at the first byte that isn't a digit.
proof fn a_number_ends(a: Int, a_mark: u8, a_rest: [u8], b: Int, b_mark: u8, b_rest: [u8]) {
  require a >= 0, b >= 0, a_mark is not '0'..='9', b_mark is not '0'..='9'

  spec a_text = signed_decimal(a) + [a_mark] + a_rest
  spec b_text = signed_decimal(b) + [b_mark] + b_rest
  claim if a_text == b_text { a == b and a_mark == b_mark and a_rest == b_rest }
}

proof fn other_names_give_other_paths(a: Image, a_files: [File], b: Image, b_files: [File]) {
  require a.name != b.name
  require every file in a_files { a.is_resized_to(file) }
  require every file in b_files { b.is_resized_to(file) }
  claim every a_file in a_files {
    every b_file in b_files { a_file.path != b_file.path }
  } by {
    same_path_means_same_image_name(a, a_file, b, b_file)
  }
}

// A path is read from its end: first the width and extension, and then the region, if it has one.
proof fn same_path_means_same_image_name(a: Image, a_file: File, b: Image, b_file: File) {
  require a.is_resized_to(a_file), b.is_resized_to(b_file)
  claim if a_file.path == b_file.path { a.name == b.name }

  a_stem = a.name + a.region_label(a_file.region)
  b_stem = b.name + b.region_label(b_file.region)
  a_end = signed_decimal(a_file.width) + "." + a_file.format.extension
  b_end = signed_decimal(b_file.width) + "." + b_file.format.extension
  prove a_file.path == a_stem + "-" + a_end and b_file.path == b_stem + "-" + b_end
  a_label_has_one_start(a.name, a_file.region, b.name, b_file.region)
  a_label_ends_like_a_region(a.name, b.name, b_file.region)
  a_label_ends_like_a_region(b.name, a.name, a_file.region)
}

proof fn a_label_has_one_start(a_name: [u8], a: Region, b_name: [u8], b: Region) {
  claim if a_name + label_of(a) == b_name + label_of(b) { a_name == b_name }
}

proof fn a_label_ends_like_a_region(name: [u8], start: [u8], region: Region) {
  require name.size <= longest_text
  claim if name == start + label_of(region) { ends_like_a_region(name) }

  left = start + "-" + signed_decimal(region.left)
  top = left + "-" + signed_decimal(region.top)
  width = top + "-" + signed_decimal(region.width)

  // The label's four numbers come off the end in turn.
  if name == start + label_of(region) {
    a_number_comes_off(name, width, 'x', region.height)
    a_number_comes_off(width, top, '-', region.width)
    a_number_comes_off(top, left, '-', region.top)
    a_number_comes_off(left, start, '-', region.left)
  }
}

proof fn a_number_comes_off(text: [u8], start: [u8], mark: u8, number: Int) {
  require text == start + [mark] + signed_decimal(number), text.size <= longest_text
  require number >= 0, mark is not '0'..='9'
  claim before_number(text, mark) == some(start)
}
