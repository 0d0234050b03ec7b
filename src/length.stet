// The CSS lengths that a `sizes` attribute declares.

import ./layout { Exact, Pixels, Px }

// A share of the screen's width, out of 100.
pub type Vw = Decimal(4)

// The units in 100vw.
pub const whole_screen = 1_000_000

// A Vw's units times a screen's give a width in these parts of a pixel.
const parts_per_pixel = 100 * whole_screen

// A share of the screen's width, plus a number of pixels that may be negative.
pub data Length { vw: Vw = 0, px: Pixels = 0 } where vw >= 0

pub Length is Shown {
  fn text(self) -> Text {
    claim never panics

    share = "{@vw.text().without_trailing_zeros()}vw"
    pixels = "{@px.text().without_trailing_zeros().trim_prefix("-")}px"
    if @vw == 0 and @px >= 0 { return pixels }
    if @px == 0 { return share }
    "calc({share} {if @px < 0 { "-" } else { "+" }} {pixels})"
  }
}

// How many of a screen's own pixels there are to one CSS pixel.
pub type Density = Decimal(3) where it > 0

// Returns how many device pixels it takes to cover this length, and at most `limit`. It rounds up,
// since a browser passes over a file that's short by any fraction of a pixel.
internal fn Length.device_pixels(self, screen: Px, density: Density, limit: Size) -> Size {
  claim result == min(@device_pixels_at(screen, density), limit)

  // A browser takes a negative result of calc as 0.
  parts = max(0, i128(@vw.units) * screen.units + i128(@px.units) * whole_screen)
  divisor = parts_per_pixel * Density(1).units
  Size(min((parts * density.units + divisor - 1) / divisor, limit))
}

internal spec fn Length.device_pixels_at(self, screen: Px, density: Density) -> Int {
  (max(0, @parts_at(screen)) * density.units).ceil_div(1000 * parts_per_pixel)
}

// Whether `width` is at least this length times the density, with nothing rounded.
internal spec fn Length.is_covered_by(self, width: Int, screen: Px, density: Density) -> Bool {
  width * 1000 * parts_per_pixel >= @parts_at(screen) * density.units
}

internal spec fn Length.parts_at(self, screen: Px) -> Int {
  @vw.units * screen.units + @px.units * whole_screen
}

internal spec fn Length.is_within_a_pixel(self, screen: Px, width: Exact) -> Bool {
  error = @parts_at(screen) * width.denominator - width.numerator * whole_screen
  width.denominator > 0 and error.abs() < parts_per_pixel * width.denominator
}
