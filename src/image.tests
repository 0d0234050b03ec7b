const harbor = Image { name: "photos/harbor", width: 3000, height: 2000, alt: "", formats: [:jpeg] }

test "there's a file for each format and width" {
  region = Region { left: 0, top: 0, width: 3000, height: 2000 }
  expect Image { ..harbor, formats: [:jpeg, :webp] }.files([400, 800]) == [
    File { path: "photos/harbor-400.webp", format: :webp, width: 400, height: 267, region },
    File { path: "photos/harbor-800.webp", format: :webp, width: 800, height: 533, region },
    File { path: "photos/harbor-400.jpg", format: :jpeg, width: 400, height: 267, region },
    File { path: "photos/harbor-800.jpg", format: :jpeg, width: 800, height: 533, region },
  ]
}

test "a region's files have its shape, and have it in their paths" {
  region = Region { left: 100, top: 50, width: 500, height: 400 }
  expect harbor.files_of(region, [300]) == [
    File {
      path: "photos/harbor-100-50-500x400-300.jpg",
      format: :jpeg,
      width: 300,
      height: 240,
      region,
    },
  ]
}

test "a region that's a pixel short of the whole source has its own path" {
  whole = harbor.whole_source()
  expect harbor.files_of(Region { ..whole, width: 2999 }, [9])[0].path
    == "photos/harbor-0-0-2999x2000-9.jpg"
  expect harbor.files_of(Region { ..whole, height: 1999 }, [9])[0].path
    == "photos/harbor-0-0-3000x1999-9.jpg"
}

test "a format's limit applies to the file as it's cropped" {
  chart = Image { ..harbor, width: 1000, height: 40_000, formats: [:webp] }
  column = Region { left: 0, top: 0, width: 100, height: 16_384 }
  expect chart.files([100]) succeeds
  expect chart.files_of(column, [100]) fails :too_large_for(:webp)
  expect chart.files_of(Region { ..column, height: 16_383 }, [100]) succeeds
}

test "a screen gets the crop of the widest breakpoint that it reaches, and of two, the later" {
  crops = Crops(:ratio(1, 1)).from(1000, :ratio(2, 1)).from(600, :ratio(4, 5)).from(600, :whole)
  image = Image { ..harbor, crops, focus: Point { x: 0, y: 0 } }
  expect image.region_at(599.99) == Region { left: 0, top: 0, width: 2000, height: 2000 }
  expect image.region_at(each(600, 999.99)) == harbor.whole_source()
  expect image.region_at(1000) == Region { left: 0, top: 0, width: 3000, height: 1500 }
}

test "a focus can be on an edge, and not past one" {
  expect Image {
    ..harbor,
    focus: Point { x: each(0, 3000), y: each(0, 2000) },
  }.check_crops() succeeds

  (x, y) = each((3001, 0), (-1, 0), (0, 2001), (0, -1), (Int.max_value(), Int.min_value()))
  focus = Point { x, y }
  expect Image { ..harbor, focus }.check_crops() fails :focus_outside_source(refused)
    and refused == focus
}

test "a rectangle outside the source is refused, even if another crop replaces it" {
  outside = Rectangle { left: 2501, top: 0, width: 500, height: 400 }
  crops = each(
    Crops(:rectangle(outside)).from(0, :whole),
    Crops(:whole).from(600, :rectangle(outside)).from(600, :whole),
  )

  expect Image { ..harbor, crops }.check_crops() fails :rectangle_outside_source(refused)
    and refused == outside
}

test "formats are offered newest first, and once each" {
  expect Image { ..harbor, formats: [:png, :webp, :avif, :png] }.offered_formats()
    == [:avif, :webp, :png]
}

test "formats that can't all be reached are refused" {
  expect Image { ..harbor, formats: [:png, :jpeg] }.files([400]) fails :hidden_format(:png)
  expect Image { ..harbor, formats: [] }.files([400]) fails :no_formats
}

test "a file that its format can't hold is refused" {
  chart = Image { ..harbor, width: 1000, height: 16_384, formats: [:webp, :png] }
  expect chart.files([1000]) fails :too_large_for(:webp)
  expect Image { ..chart, height: 16_383 }.files([1000]).size == 2
}

// These are written out from the formats' standards and libraries, and not read from the table.
const standards: List<(Format, Text, Text, Side)> = [
  (:avif, "avif", "image/avif", 32_768),  // libavif's default imageDimensionLimit
  (:webp, "webp", "image/webp", 16_383),  // 14 bits
  (:jpeg, "jpg", "image/jpeg", 65_500),   // libjpeg's JPEG_MAX_DIMENSION
  (:png, "png", "image/png", 1_000_000),  // libpng's PNG_USER_WIDTH_MAX and PNG_USER_HEIGHT_MAX
  (:gif, "gif", "image/gif", 65_535),     // 16 bits
]

test "each format has its own extension and media type" {
  expect standards.map(standard => standard.0) == Format.all
  (format, extension, media_type, _) = each(standards)
  expect Image { ..harbor, formats: [format] }.files([400])[0].path
    == "photos/harbor-400.{extension}"
  expect format.media_type == media_type
}

test "each side can reach its format's limit, and neither can pass it" {
  (format, _, _, longest) = each(standards)
  square = Image { ..harbor, width: longest, height: longest, formats: [format] }
  expect square.files([longest]) succeeds

  over = Side(longest + 1)
  wide = Image { ..square, width: over, height: 1 }
  expect wide.files([1, over]) fails :too_large_for(refused) and refused == format
  expect wide.files([1, longest]) succeeds
  expect Image { ..square, width: 1, height: over }.files([1]) fails :too_large_for(_)
}

test "every set of formats is accepted, unless it has two that every browser reads" {
  newer = each(List<Format>(), [:avif], [:webp], [:avif, :webp])
  older = each(
    List<Format>(),
    [:jpeg],
    [:png],
    [:gif],
    [:jpeg, :png],
    [:jpeg, :gif],
    [:png, :gif],
    [:jpeg, :png, :gif],
  )
  image = Image { ..harbor, formats: (newer + older).reversed() }
  if image.formats.is_empty() {
    expect image.files([400]) fails :no_formats
  } else if older.size > 1 {
    expect image.files([400]) fails :hidden_format(hidden) and hidden == older[1]
  } else {
    expect image.files([400]).map(file => file.format) == newer + older
  }
}

test "each problem says what to change" {
  expect Problem.bad_name.text()
    == `the image's name has to be a relative path with no drive, backslash or NUL, and no part that's empty, "." or ".."`
  expect Problem.no_formats.text() == "the image needs at least one format"
  expect Problem.hidden_format(:gif).text()
    == "no browser would choose gif: offer one of jpeg, png and gif"
  expect Problem.too_large_for(:webp).text() == "a side of a webp file can't exceed 16383 pixels"
  expect Problem.never_visible.text()
    == "the layout leaves the image no width on any supported screen"
  expect Problem.focus_outside_source(Point { x: -1, y: 0 }).text()
    == "the focus (-1, 0) isn't inside the source"
  expect Problem.rectangle_outside_source(Rectangle { left: 2501, top: 0, width: 500, height: 400 })
      .text()
    == "the rectangle (2501, 0, 500, 400) is empty or isn't inside the source"
}

test "a file keeps the source's shape, to the nearest row" (a: Side, b: Side, height: Side) {
  image = Image { ..harbor, width: max(a, b), height }
  exact = max(1.0, F64(height) * F64(min(a, b)) / F64(image.width))
  expect (F64(height_at(image.whole_source(), min(a, b))) - exact).abs() <= 0.500001
  expect height_at(image.whole_source(), image.width) == height
}

test "a name that could leave the folder is refused" {
  name = each("", "/etc/x", "../x", "a/../../x", "./x", "a//b", "a/", `..\x`, "C:/x", "c:x", "a\0b")
  expect Image { ..harbor, name }.files([400]) fails :bad_name
}

test "a drive needn't be a letter" {
  expect Image { ..harbor, name: each("9:30", "_:x", "é:x") }.files([400]) fails :bad_name
}

test "no name starts with a drive" (drive: Char, rest: Text) {
  expect Image { ..harbor, name: "{drive}:{rest}" }.files([400]) fails :bad_name
}

test "an unusual name is kept as it is" {
  name = each("a", "café, 10:30", "10:30", "talks/9:30", "v1..2/.cover", "50% <off>")
  expect Image { ..harbor, name }.files([400])[0].path == "{name}-400.jpg"
}

test "a name that ends like a region has the region in its paths, even the whole source" {
  name = each("a-0-0-5x4", "-0-0-5x4", "é/-00-007-0x0", "a-1-2-3-4x5", "a-1-2-3x{"9".repeat(30)}")
  expect Image { ..harbor, name }.files([400])[0].path == "{name}-0-0-3000x2000-400.jpg"

  region = Region { left: 100, top: 50, width: 500, height: 400 }
  expect Image { ..harbor, name }.files_of(region, [9])[0].path == "{name}-100-50-500x400-9.jpg"
}

test "a name that only comes near to that keeps its paths" {
  near_misses = """
    0-0-5x4 a/0-0-5x4 a-0-5x4 a--0-5x4 a-0--5x4 a-0-0-x4 a-0-0-5x a-0-0-5-4 a-0-0-5X4 a-0-0x5x4
    a-0-0-5x4b a-0-0-5x4/b a-0-0-5x4-1 a-+0-0-5x4 a-0-0-5.0x4 a-0-0-5x٤ 54
    """

  name = each(near_misses.words().list())
  expect Image { ..harbor, name }.files([400])[0].path == "{name}-400.jpg"
}

const name_pieces: List<Text> = ["a", "é", "/", ".", "..", ":", `\`, "\0", " ", "*"]

// Returns a word for each thing that a name mustn't have, and that this one does.
fn faults_in(name: Str) -> List<Text> {
  parts = name.split('/').list()
  checks: List<(Text, Bool)> = [
    ("drive", name.char_list().get(1) == ':'),
    ("backslash", name.contains(`\`)),
    ("NUL", name.contains("\0")),
    ("empty", parts.has("")),
    (`"."`, parts.has(".")),
    (`".."`, parts.has("..")),
  ]

  checks.filter(check => check.1).map(check => check.0)
}

test "a name is refused only for a fault, and the message names each one that it has" (
  pieces: List<u8>,
) {
  name = pieces.map(piece => name_pieces[piece % name_pieces.size]).join("")
  faults = faults_in(name)
  _ = Image { ..harbor, name }.files([400]) catch problem {
    expect faults.size > 0 and faults.all(fault => problem.text().contains(fault))
    return
  }

  expect faults.is_empty()
}
