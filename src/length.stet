// The CSS lengths that a `sizes` attribute declares.

import ./layout { Exact, Pixels, Px }

// A share of the screen's width, out of 100.
pub type Vw = Decimal(4)

// The units in 100vw.
pub const whole_screen = 1_000_000

// A Vw's units times a screen's give a width in these parts of a pixel.
const parts_per_pixel = 100 * whole_screen

// A share of the screen's width, plus a number of pixels that may be negative.
pub data Length { vw: Vw = 0, px: Pixels = 0 } where vw >= 0

pub Length is Shown {
  fn text(self) -> Text {
    share = "{@vw.text().without_trailing_zeros()}vw"
    pixels = "{@px.abs().text().without_trailing_zeros()}px"
    if @vw == 0 and @px >= 0 { return pixels }
    if @px == 0 { return share }
    "calc({share} {if @px < 0 { "-" } else { "+" }} {pixels})"
  }
}

internal spec fn Length.parts_at(self, screen: Px) -> Int {
  @vw.units * screen.units + @px.units * whole_screen
}

internal spec fn Length.is_within_a_pixel(self, screen: Px, width: Exact) -> Bool {
  error = @parts_at(screen) * width.denominator - width.numerator * whole_screen
  width.denominator > 0 and error.abs() < parts_per_pixel * width.denominator
}
