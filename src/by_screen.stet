// A rule that may change at breakpoints.

import ./layout { Px, Screens }

data Breakpoint<Rule: Plain + Equal> { min_screen: Px, rule: Rule }

pub type ByScreen<Rule: Plain + Equal> { base: Rule, breakpoints: List<Breakpoint<Rule>> }

// Starts with `rule` on every screen.
pub fn ByScreen.new(rule: Rule) -> ByScreen<Rule> {
  claim result.breakpoints.is_empty() and every screen: Px { result.rule_at(screen) == rule }

  ByScreen { base: rule, breakpoints: [] }
}

// Adds a breakpoint, like `@media (min-width: …)`. The new rule holds from `min_screen` up to the
// next wider breakpoint, whichever of the two was added first.
pub fn ByScreen.from(take self, min_screen: Px, rule: Rule) -> ByScreen<Rule> {
  claim result.base == old @base
  claim result.breakpoints == old @breakpoints + [Breakpoint { min_screen, rule }]
  claim every screen: Px {
    is_overridden = any other in old @breakpoints { min_screen < other.min_screen <= screen }
    result.rule_at(screen)
      == if screen < min_screen or is_overridden { (old self).rule_at(screen) } else { rule }
  }

  @breakpoints.push(Breakpoint { min_screen, rule })
  self
}

// Returns the rule of the widest breakpoint that the screen reaches. In a tie, the later one wins.
internal fn ByScreen.rule_at(self, screen: Px) -> Rule {
  claim if every breakpoint in @breakpoints { screen < breakpoint.min_screen } {
    result == @base
  } else {
    any at, breakpoint in @breakpoints {
      is_in_force(@breakpoints, at, screen) and result == breakpoint.rule
    }
  }

  var widest: Size? = none
  for at, breakpoint in @breakpoints {
    invariant match widest {
      some(best) => is_in_force(@breakpoints[..at], best, screen)
      none => every earlier in @breakpoints[..at] { screen < earlier.min_screen }
    }

    if screen < breakpoint.min_screen { continue }
    if widest is some(best) and breakpoint.min_screen < @breakpoints[best].min_screen { continue }
    widest = at
  }

  if widest is some(best) { @breakpoints[best].rule } else { @base }
}

// Returns every rule that was given, whether or not a screen reaches it.
internal fn ByScreen.rules(self) -> List<Rule> {
  claim every screen: Px { result.has(@rule_at(screen)) }

  [@base] + @breakpoints.map(breakpoint => breakpoint.rule)
}

// Returns the narrow end of `screens`, up to just before the next breakpoint.
internal fn ByScreen.before_next_breakpoint(self, screens: Screens) -> Screens {
  claim result.min == screens.min and result.max <= screens.max and @is_steady(result)
  claim if @is_steady(screens) { result == screens }

  var last = screens.max
  for breakpoint in @breakpoints {
    if screens.min < breakpoint.min_screen <= last { last = breakpoint.min_screen - 0.01 }
  }

  Screens { min: screens.min, max: last }
}

// Whether no breakpoint divides these screens.
pub spec fn ByScreen.is_steady(self, screens: Screens) -> Bool {
  every breakpoint in @breakpoints { not (screens.min < breakpoint.min_screen <= screens.max) }
}

spec fn is_in_force<Rule: Plain + Equal>(
  breakpoints: [Breakpoint<Rule>],
  at: Int,
  screen: Px,
) -> Bool {
  breakpoints.get(at) is some(chosen)
    and chosen.min_screen <= screen
    and every other_at, other in breakpoints {
      other.min_screen > screen
        or other.min_screen < chosen.min_screen
        or other.min_screen == chosen.min_screen and other_at <= at
    }
}
