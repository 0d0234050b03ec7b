// Describes the page around an image, and defines how wide that makes the image.
//
// A layout is a list of containers. The first is inside the screen, each of the others is inside
// the one before it, and the image fills the last.

// CSS pixels, in hundredths, since gaps, breakpoints and zoomed screens needn't be whole.
pub type Pixels = Decimal(2)

// A length that a caller gives. The markup writes a share of the screen to one part in a million,
// so on a much wider screen than this it could be out by a pixel.
pub type Px = Pixels where 0 <= it <= 1_000_000

// A grid of `count` equal columns with a gap between each two, of which the content covers `span`.
pub data Columns { count: Int, gap: Px = 0, span: Int = 1 } where 1 <= span <= count

// How the width of a container's content follows from the width around the container.
pub type Rule =
  | fill
  | padding(Px)  // on each of the two sides
  | beside(Px)   // the room that something else takes, such as a sidebar with its gap
  | max_width(Px)
  | min_width(Px)
  | fixed(Px)
  | columns(Columns)

data Breakpoint { min_screen: Px, rule: Rule }

// One box around the image, whose rule may change at breakpoints.
pub type Container { base: Rule, breakpoints: List<Breakpoint> }

// Returns a container that follows `rule` on every screen.
pub fn Container.new(rule: Rule) -> Container { Container { base: rule, breakpoints: [] } }

// Adds a breakpoint, like `@media (min-width: …)`. The new rule holds from `min_screen` up to the
// container's next wider breakpoint, whichever of the two was added first.
pub fn Container.from(take self, min_screen: Px, rule: Rule) -> Container {
  @breakpoints.push(Breakpoint { min_screen, rule })
  self
}

// Returns the rule of the widest breakpoint that the screen reaches. In a tie, the later one wins.
internal fn Container.rule_at(self, screen: Px) -> Rule {
  claim if every breakpoint in @breakpoints { screen < breakpoint.min_screen } { result == @base }
  claim every at, breakpoint in @breakpoints {
    if is_in_force(@breakpoints, at, screen) { result == breakpoint.rule }
  }

  var widest = Breakpoint { min_screen: 0, rule: @base }
  for done, breakpoint in @breakpoints {
    invariant widest.min_screen <= screen
    invariant widest == Breakpoint { min_screen: 0, rule: @base }
      or @breakpoints[..done].has(widest)
    invariant every at in 0..done {
      if is_in_force(@breakpoints, at, screen) { widest == @breakpoints[at] }
    }

    if widest.min_screen <= breakpoint.min_screen <= screen { widest = breakpoint }
  }

  widest.rule
}

// A range of screen widths, which includes both ends.
pub data Screens { min: Px = 320, max: Px = 3840 } where min <= max

// Returns the narrow end of `screens`, up to just before the layout's next breakpoint.
pub fn before_next_breakpoint(layout: [Container], screens: Screens) -> Screens {
  claim result.min == screens.min and result.max <= screens.max
  claim every container in layout { container.is_steady(result) }

  var last = screens.max
  for container in layout {
    for breakpoint in container.breakpoints {
      if screens.min < breakpoint.min_screen <= last { last = breakpoint.min_screen - 0.01 }
    }
  }

  Screens { min: screens.min, max: last }
}

// Whether no breakpoint divides these screens.
internal spec fn Container.is_steady(self, screens: Screens) -> Bool {
  every breakpoint in @breakpoints { not (screens.min < breakpoint.min_screen <= screens.max) }
}

spec fn is_in_force(breakpoints: [Breakpoint], at: Int, screen: Px) -> Bool {
  breakpoints.get(at) is some(chosen)
    and chosen.min_screen <= screen
    and every other_at, other in breakpoints {
      other.min_screen > screen
        or other.min_screen < chosen.min_screen
        or other.min_screen == chosen.min_screen and other_at <= at
    }
}
