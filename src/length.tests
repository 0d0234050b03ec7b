test "a length is written in its shortest form" {
  expect Length { px: 384 }.text() == "384px"
  expect Length {}.text() == "0px"
  expect Length { vw: 100 }.text() == "100vw"
  expect Length { vw: 33.3333, px: -37.33 }.text() == "calc(33.3333vw - 37.33px)"
  expect Length { vw: 50, px: 7.5 }.text() == "calc(50vw + 7.5px)"
}

test "a negative length stays inside calc, as a browser would skip a bare one" {
  expect Length { px: -0.01 }.text() == "calc(0vw - 0.01px)"
}
