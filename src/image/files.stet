// Lists the resized files that are made from an image.

part of image

// A file to produce, by cutting its region out of the source and scaling that to this size.
pub data File { path: Text, format: Format, width: Side, height: Side, region: Region }

// Returns a file of the whole source for each format and width, in the order that they're offered.
// It ignores the image's crops and focus, and doesn't check them.
pub fn Image.files(self, widths: [Side]) -> List<File> fails Problem {
  require every width in widths { width <= @width }
  claim if succeeds {
    every file in result {
      file.region == @whole_source() and file.width <= @width and file.height <= @height
    }
  }

  // It answers as `files_of` does, so that function's claims hold of it too.
  claim if @files_of(@whole_source(), widths) returns files { succeeds and result == files }
  claim if @files_of(@whole_source(), widths) fails problem { fails same and same == problem }

  @files_of(@whole_source(), widths)
}

// Returns a file of one region for each format and width, in the order that they're offered.
internal fn Image.files_of(self, region: Region, widths: [Side]) -> List<File> fails Problem {
  require every width in widths { width <= region.width }
  claim if succeeds {
    every file in result {
      file.region == region and file.width <= region.width and file.height <= region.height
    }
  }

  claim succeeds == @can_be_offered_at(region, widths)
  claim never fails :never_visible
  claim if succeeds { @is_offered_at(widths, result) }
  claim if succeeds {
    every file in result { @is_resized_to(file) and widths.has(file.width) }
  }

  claim if succeeds and is_ascending(widths) { is_in_order(result) }

  if not stays_in_folder(@name) { fail :bad_name }
  formats = @offered_formats()
  stem = @stem(region)
  var files = List<File>()
  for format_at, format in formats {
    invariant every file in files { @is_resized_to(file) and widths.has(file.width) }

    for width_at, width in widths {
      invariant every done in formats[..format_at] { has_widths(files, done, widths) }
      invariant if is_ascending(widths) {
        every file in files {
          Int(file.format) < Int(format)
            or file.format == format and width_at > 0 and file.width <= widths[width_at - 1]
        }
      }

      height = height_at(region, width)
      if max(width, height) > format.max_side { fail :too_large_for(format) }
      files.push(File { path: "{stem}-{width}.{format.extension}", format, width, height, region })
    }
  }

  files
}

fn height_at(region: Region, width: Side) -> Side {
  proved require width <= region.width
  claim result <= region.height and result == scaled_height(region, width)

  // However thin the region is, a file needs one row.
  max(1, (region.height * width + region.width / 2) / region.width)
}

// Whether there's no reason to refuse the image, given a region and the widths of its files.
pub spec fn Image.can_be_offered_at(self, region: Region, widths: [Side]) -> Bool {
  is_inside_folder(@name)
    and @has_usable_formats()
    and every width in widths { @formats_hold(region, width) }
}

// Whether `files` has each of the image's formats at each of the widths.
pub spec fn Image.is_offered_at(self, widths: [Side], files: [File]) -> Bool {
  every format in @formats { has_widths(files, format, widths) }
}

spec fn has_widths(files: [File], format: Format, widths: [Side]) -> Bool {
  every width in widths {
    any file in files { file.format == format and file.width == width }
  }
}

// Whether `file` is a region of this image in one of its formats, at a size that the format can
// hold.
pub spec fn Image.is_resized_to(self, file: File) -> Bool {
  @formats.has(file.format)
    and file.height == scaled_height(file.region, file.width)
    and file.width <= file.format.max_side
    and file.height <= file.format.max_side
    and file.path == @name + @path_ending(file)
}

spec fn scaled_height(region: Region, width: Int) -> Int {
  max(1, (2 * region.height * width + region.width) / (2 * region.width))
}

pub spec fn is_ascending(widths: [Side]) -> Bool {
  every at in 1..widths.size { widths[at - 1] < widths[at] }
}

// Whether the files are grouped by format in the table's order, narrowest first, with no repeats.
pub spec fn is_in_order(files: [File]) -> Bool {
  every at, file in files {
    every earlier in 0..at {
      Int(files[earlier].format) < Int(file.format)
        or files[earlier].format == file.format and files[earlier].width < file.width
    }
  }
}
