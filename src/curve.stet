// Works out an image's exact width, as a function of the screen's, between two breakpoints.
//
// Every rule shifts, scales or limits a width. So however many are nested, the result is one rising
// line that's held between a floor and a ceiling.

import big { Integer }
import ./layout {
  Container, Exact, Pixels, Px, Rule, Screens, content_width, described_width,
  has_container_fixed_at_zero,
}
import ./length { Length, Vw, whole_screen }

// The width is clamp(slope * screen + offset, low, high) / denominator, in hundredths of a pixel.
// The numbers are big, since each grid multiplies them by its count of columns.
pub data Curve {
  slope: Integer,
  offset: Integer,
  low: Integer,
  high: Integer,
  denominator: Integer,
}

pub spec fn Curve.is_valid(self) -> Bool {
  0 < @slope.value() and 0 < @denominator.value() and 0 <= @low.value() <= @high.value()
}

spec fn Curve.line(self, screen: Px) -> Int { @slope.value() * screen.units + @offset.value() }

pub spec fn Curve.at(self, screen: Px) -> Exact {
  Exact {
    numerator: max(@low.value(), min(@line(screen), @high.value())),
    denominator: @denominator.value(),
  }
}

pub fn Curve.new(layout: [Container], screens: Screens) -> Curve {
  proved require every container in layout { container.is_steady(screens) }
  claim result.is_valid()
  claim every screen: Px {
    if screens.has(screen) { result.at(screen) == described_width(layout, screen) }
  }

  claim every screen: Px {
    if screens.has(screen) and has_container_fixed_at_zero(layout, screen) {
      result.high.value() == 0
    }
  }

  var curve = Curve.screen_between(screens.min, screens.max)
  for depth, container in layout {
    // The curve is the width inside the containers so far.
    invariant every screen: Px {
      if screens.has(screen) { curve.at(screen) == described_width(layout[..depth], screen) }
    }

    invariant every outer in layout[..depth] { outer.rule_at(screens.min) != :fixed(0) }

    // With no breakpoint among these screens, the first one's rule holds for them all.
    prove every screen: Px {
      if screens.has(screen) { container.rule_at(screen) == container.rule_at(screens.min) }
    }

    rule = container.rule_at(screens.min)
    if rule == :fixed(0) { return Curve.screen_between(0, 0) }
    curve.apply(rule)
  }

  curve
}

// Returns the screen's own width, held between a floor and a ceiling.
fn Curve.screen_between(low: Px, high: Px) -> Curve {
  Curve {
    slope: Integer.from_int(1),
    offset: Integer.from_int(0),
    low: Integer.from_int(low.units),
    high: Integer.from_int(high.units),
    denominator: Integer.from_int(1),
  }
}

fn Curve.apply(edit self, rule: Rule) {
  proved require @is_valid()
  claim @is_valid()
  claim every screen: Px { @at(screen) == content_width(rule, (old self).at(screen)) }

  match rule {
    :fill => {}
    :padding(side) => @narrow_by(@numerator_of(side).mul_int(2))
    :beside(other) => @narrow_by(@numerator_of(other))
    :max_width(limit) => @lower_to(@numerator_of(limit))
    :min_width(limit) => @raise_to(@numerator_of(limit))
    :fixed(width) => {
      @low = @numerator_of(width)
      @high = @low
    }
    :columns(grid) => {
      @narrow_by(@numerator_of(grid.gap).mul_int(grid.count - 1))
      @scale(grid.span, grid.count)
      @widen_by(@numerator_of(grid.gap).mul_int(grid.span - 1))
    }
  }
}

fn Curve.numerator_of(self, length: Px) -> Integer { @denominator.mul_int(length.units) }

fn Curve.widen_by(edit self, amount: Integer) {
  claim every screen: Px {
    @at(screen).numerator == (old self).at(screen).numerator + amount.value()
  }

  @offset = @offset.add(amount)
  @low = @low.add(amount)
  @high = @high.add(amount)
}

fn Curve.narrow_by(edit self, amount: Integer) {
  proved require @is_valid()
  claim @is_valid() and @denominator == old @denominator
  claim every screen: Px {
    @at(screen).numerator == max(0, (old self).at(screen).numerator - amount.value())
  }

  @widen_by(amount.neg())
  @raise_to(Integer.from_int(0))
}

fn Curve.raise_to(edit self, floor: Integer) {
  if @low.compare(floor) < 0 { @low = floor }
  if @high.compare(floor) < 0 { @high = floor }
}

fn Curve.lower_to(edit self, ceiling: Integer) {
  if @low.compare(ceiling) > 0 { @low = ceiling }
  if @high.compare(ceiling) > 0 { @high = ceiling }
}

fn Curve.scale(edit self, part: Int, whole: Int) {
  proved require @is_valid(), 1 <= part <= whole
  claim @is_valid() and @denominator.value() == (old @denominator).value() * whole
  claim every screen: Px {
    @at(screen).numerator == (old self).at(screen).numerator * part
  }

  @slope = @slope.mul_int(part)
  @offset = @offset.mul_int(part)
  @low = @low.mul_int(part)
  @high = @high.mul_int(part)
  @denominator = @denominator.mul_int(whole)
}

// Some screens, and one length that gives the image's width on all of them.
pub data Range { screens: Screens, width: Length }

// Returns the narrow end of `screens`, up to where the curve first bends.
pub fn Curve.first_range(self, screens: Screens) -> Range {
  proved require @is_valid()
  claim result.screens.min == screens.min and result.screens.max <= screens.max
  claim every screen: Px {
    if result.screens.has(screen) { result.width.is_within_a_pixel(screen, @at(screen)) }
  }

  claim if @high.value() == 0 { result.width == Length {} }

  start = @line_at(screens.min)
  if @low.compare(@high) == 0 or start.compare(@high) >= 0 {
    Range { screens, width: @flat_length(@high) }
  } else if start.compare(@low) < 0 {
    Range { screens: @until_line_reaches(@low, screens), width: @flat_length(@low) }
  } else {
    Range { screens: @until_line_reaches(@high, screens), width: @line_length() }
  }
}

fn Curve.line_at(self, screen: Px) -> Integer { @slope.mul_int(screen.units).add(@offset) }

fn Curve.until_line_reaches(self, level: Integer, screens: Screens) -> Screens {
  proved require @is_valid(), @line(screens.min) < level.value()
  claim result.min == screens.min and result.max <= screens.max
  claim every screen: Px {
    if result.has(screen) { @line(screens.min) <= @line(screen) <= level.value() }
  }

  if @line_at(screens.max).compare(level) <= 0 { return screens }
  crossing = quotient(level.sub(@offset), @slope, :ceiling)
  Screens { min: screens.min, max: Pixels.units(crossing - 1) }
}

fn Curve.flat_length(self, level: Integer) -> Length {
  proved require @is_valid()
  claim every screen: Px { result.is_within_a_pixel(screen, @fraction(level.value())) }
  claim if level.value() == 0 { result == Length {} }

  Length { px: Pixels.units(quotient(level, @denominator, :half_up)) }
}

fn Curve.line_length(self) -> Length {
  proved require @is_valid()
  claim every screen: Px { result.is_within_a_pixel(screen, @fraction(@line(screen))) }

  Length {
    vw: Vw.units(quotient(@slope.mul_int(whole_screen), @denominator, :half_up)),
    px: Pixels.units(quotient(@offset, @denominator, :half_up)),
  }
}

spec fn Curve.fraction(self, numerator: Int) -> Exact {
  Exact { numerator, denominator: @denominator.value() }
}

fn quotient(dividend: Integer, divisor: Integer, rounding: Round) -> Int {
  proved require divisor.value() > 0
  claim big.is_rounded_quotient(result, dividend.value(), divisor.value(), rounding)

  rounded = dividend.div_rounded(divisor, rounding) else panic("the divisor is positive")
  rounded.to_int() else panic("no share, offset or crossing is larger than the widest screen")
}
