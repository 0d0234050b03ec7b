test "there's a file for each format and width" {
  region = Region { left: 0, top: 0, width: 3000, height: 2000 }
  expect Image { ..harbor, formats: [:jpeg, :webp] }.files([400, 800]) == [
    File { path: "photos/harbor-400.webp", format: :webp, width: 400, height: 267, region },
    File { path: "photos/harbor-800.webp", format: :webp, width: 800, height: 533, region },
    File { path: "photos/harbor-400.jpg", format: :jpeg, width: 400, height: 267, region },
    File { path: "photos/harbor-800.jpg", format: :jpeg, width: 800, height: 533, region },
  ]
}

test "a region's files have its shape, and have it in their paths" {
  region = Region { left: 100, top: 50, width: 500, height: 400 }
  expect harbor.files_of(region, [300]) == [
    File {
      path: "photos/harbor-100-50-500x400-300.jpg",
      format: :jpeg,
      width: 300,
      height: 240,
      region,
    },
  ]
}

test "a file keeps the source's shape, to the nearest row" (a: Side, b: Side, height: Side) {
  image = Image { ..harbor, width: max(a, b), height }
  exact = max(1.0, F64(height) * F64(min(a, b)) / F64(image.width))
  expect (F64(height_at(image.whole_source(), min(a, b))) - exact).abs() <= 0.500001
  expect height_at(image.whole_source(), image.width) == height
}
