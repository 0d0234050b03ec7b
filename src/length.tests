import ./browser { read_sizes }

test "a length is written in its shortest form" {
  expect Length { px: 384 }.text() == "384px"
  expect Length {}.text() == "0px"
  expect Length { vw: 100 }.text() == "100vw"
  expect Length { vw: 33.3333, px: -37.33 }.text() == "calc(33.3333vw - 37.33px)"
  expect Length { vw: 50, px: 7.5 }.text() == "calc(50vw + 7.5px)"
}

test "a negative length stays inside calc, as a browser would skip a bare one" {
  expect Length { px: -0.01 }.text() == "calc(0vw - 0.01px)"
}

test "the most negative length can be written" {
  expect Length { px: Pixels.units(Int.min_value()) }.text() == "calc(0vw - 92233720368547758.08px)"
}

type Share = Vw where 0 <= it <= 100
type Shift = Pixels where -1_000_000 <= it <= 1_000_000

// The ladder is chosen for the exact length, so being within a pixel isn't enough here.
test "a length's text loses no digit" (vw: Share, px: Shift, screen: Px) {
  (_, declared) = read_sizes(Length { vw, px }.text(), F64(screen))
  expect (declared - max(0.0, F64(vw) * F64(screen) / 100.0 + F64(px))).abs() < 1e-9
}

test "the smallest parts of a length are written" {
  expect Length { vw: 50, px: 0.01 }.text() == "calc(50vw + 0.01px)"
  expect Length { vw: 0.0001, px: 100 }.text() == "calc(0.0001vw + 100px)"
}
