test "formats are offered newest first, and once each" {
  expect Image { ..harbor, formats: [:png, :webp, :avif, :png] }.offered_formats()
    == [:avif, :webp, :png]
}

test "formats that can't all be reached are refused" {
  expect Image { ..harbor, formats: [:png, :jpeg] }.files([400]) fails :hidden_format(:png)
  expect Image { ..harbor, formats: [] }.files([400]) fails :no_formats
}

test "every set of formats is accepted, unless it has two that every browser reads" {
  newer = each(List<Format>(), [:avif], [:webp], [:avif, :webp])
  older = each(
    List<Format>(),
    [:jpeg],
    [:png],
    [:gif],
    [:jpeg, :png],
    [:jpeg, :gif],
    [:png, :gif],
    [:jpeg, :png, :gif],
  )
  image = Image { ..harbor, formats: (newer + older).reversed() }
  if image.formats.is_empty() {
    expect image.files([400]) fails :no_formats
  } else if older.size > 1 {
    expect image.files([400]) fails :hidden_format(hidden) and hidden == older[1]
  } else {
    expect image.files([400]).map(file => file.format) == newer + older
  }
}

// These are written out from the formats' standards and libraries, and not read from the table.
const standards: List<(Format, Text, Text, Side)> = [
  (:avif, "avif", "image/avif", 32_768),  // libavif's default imageDimensionLimit
  (:webp, "webp", "image/webp", 16_383),  // 14 bits
  (:jpeg, "jpg", "image/jpeg", 65_500),   // libjpeg's JPEG_MAX_DIMENSION
  (:png, "png", "image/png", 1_000_000),  // libpng's PNG_USER_WIDTH_MAX and PNG_USER_HEIGHT_MAX
  (:gif, "gif", "image/gif", 65_535),     // 16 bits
]

test "each format has its own extension and media type" {
  expect standards.map(standard => standard.0) == Format.all
  (format, extension, media_type, _) = each(standards)
  expect Image { ..harbor, formats: [format] }.files([400])[0].path
    == "photos/harbor-400.{extension}"
  expect format.media_type == media_type
}

test "each side can reach its format's limit, and neither can pass it" {
  (format, _, _, longest) = each(standards)
  square = Image { ..harbor, width: longest, height: longest, formats: [format] }
  expect square.files([longest]) succeeds

  over = Side(longest + 1)
  wide = Image { ..square, width: over, height: 1 }
  expect wide.files([1, over]) fails :too_large_for(refused) and refused == format
  expect wide.files([1, longest]) succeeds
  expect Image { ..square, width: 1, height: over }.files([1]) fails :too_large_for(_)
}

test "a file that its format can't hold is refused" {
  chart = Image { ..harbor, width: 1000, height: 16_384, formats: [:webp, :png] }
  expect chart.files([1000]) fails :too_large_for(:webp)
  expect Image { ..chart, height: 16_383 }.files([1000]).size == 2
}

test "a format's limit applies to the file as it's cropped" {
  chart = Image { ..harbor, width: 1000, height: 40_000, formats: [:webp] }
  column = Region { left: 0, top: 0, width: 100, height: 16_384 }
  expect chart.files([100]) succeeds
  expect chart.files_of(column, [100]) fails :too_large_for(:webp)
  expect chart.files_of(Region { ..column, height: 16_383 }, [100]) succeeds
}
