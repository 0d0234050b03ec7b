test "an unusual name is kept as it is" {
  name = each("a", "café, 10:30", "10:30", "talks/9:30", "v1..2/.cover", "50% <off>")
  expect Image { ..harbor, name }.files([400])[0].path == "{name}-400.jpg"
}

test "a region that's a pixel short of the whole source has its own path" {
  whole = harbor.whole_source()
  expect harbor.files_of(Region { ..whole, width: 2999 }, [9])[0].path
    == "photos/harbor-0-0-2999x2000-9.jpg"
  expect harbor.files_of(Region { ..whole, height: 1999 }, [9])[0].path
    == "photos/harbor-0-0-3000x1999-9.jpg"
}

test "a name that ends like a region has the region in its paths, even the whole source" {
  name = each("a-0-0-5x4", "-0-0-5x4", "é/-00-007-0x0", "a-1-2-3-4x5", "a-1-2-3x{"9".repeat(30)}")
  expect Image { ..harbor, name }.files([400])[0].path == "{name}-0-0-3000x2000-400.jpg"

  region = Region { left: 100, top: 50, width: 500, height: 400 }
  expect Image { ..harbor, name }.files_of(region, [9])[0].path == "{name}-100-50-500x400-9.jpg"
}

test "a name that only comes near to that keeps its paths" {
  near_misses = """
    0-0-5x4 a/0-0-5x4 a-0-5x4 a--0-5x4 a-0--5x4 a-0-0-x4 a-0-0-5x a-0-0-5-4 a-0-0-5X4 a-0-0x5x4
    a-0-0-5x4b a-0-0-5x4/b a-0-0-5x4-1 a-+0-0-5x4 a-0-0-5.0x4 a-0-0-5x٤ 54
    """

  name = each(near_misses.words().list())
  expect Image { ..harbor, name }.files([400])[0].path == "{name}-400.jpg"
}
