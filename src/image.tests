const harbor = Image { name: "photos/harbor", width: 3000, height: 2000, alt: "", formats: [:jpeg] }

test "there's a file for each format and width" {
  expect Image { ..harbor, formats: [:jpeg, :webp] }.files([400, 800]) == [
    File { path: "photos/harbor-400.webp", format: :webp, width: 400, height: 267 },
    File { path: "photos/harbor-800.webp", format: :webp, width: 800, height: 533 },
    File { path: "photos/harbor-400.jpg", format: :jpeg, width: 400, height: 267 },
    File { path: "photos/harbor-800.jpg", format: :jpeg, width: 800, height: 533 },
  ]
}

test "formats are offered newest first, and once each" {
  expect Image { ..harbor, formats: [:png, :webp, :avif, :png] }.offered_formats()
    == [:avif, :webp, :png]
}

test "formats that can't all be reached are refused" {
  expect Image { ..harbor, formats: [:png, :jpeg] }.files([400]) fails :hidden_format(:png)
  expect Image { ..harbor, formats: [] }.files([400]) fails :no_formats
}

test "a file that its format can't hold is refused" {
  chart = Image { ..harbor, width: 1000, height: 16_384, formats: [:webp, :png] }
  expect chart.files([1000]) fails :too_large_for(:webp)
  expect Image { ..chart, height: 16_383 }.files([1000]).size == 2
}

test "a file keeps the source's shape, to the nearest row" (a: Side, b: Side, height: Side) {
  image = Image { ..harbor, width: max(a, b), height }
  exact = max(1.0, F64(height) * F64(min(a, b)) / F64(image.width))
  expect (F64(image.height_at(min(a, b))) - exact).abs() <= 0.500001
  expect image.height_at(image.width) == height
}

test "a name that could leave the folder is refused" {
  name = each("", "/etc/x", "../x", "a/../../x", "./x", "a//b", "a/", `..\x`, "C:/x", "c:x", "a\0b")
  expect Image { ..harbor, name }.files([400]) fails :bad_name
}

test "an unusual name is kept as it is" {
  name = each("a", "café, 10:30", "v1..2/.cover", "50% <off>")
  expect Image { ..harbor, name }.files([400])[0].path == "{name}-400.jpg"
}
