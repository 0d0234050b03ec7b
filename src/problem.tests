test "each problem says what to change" {
  expect Problem.bad_name.text()
    == `the image's name has to be a relative path with no drive, backslash or NUL, and no part that's empty, "." or ".."`
  expect Problem.no_formats.text() == "the image needs at least one format"
  expect Problem.hidden_format(:gif).text()
    == "no browser would choose gif: offer one of jpeg, png and gif"
  expect Problem.too_large_for(:webp).text() == "a side of a webp file can't exceed 16383 pixels"
  expect Problem.never_visible.text()
    == "the layout leaves the image no width on any supported screen"
  expect Problem.focus_outside_source(Point { x: -1, y: 0 }).text()
    == "the focus (-1, 0) isn't inside the source"
  expect Problem.rectangle_outside_source(Rectangle { left: 2501, top: 0, width: 500, height: 400 })
      .text()
    == "the rectangle (2501, 0, 500, 400) is empty or isn't inside the source"
}
