const halves: Rule = :columns(Columns { count: 2 })
const thirds: Rule = :columns(Columns { count: 3 })

test "a breakpoint's rule starts exactly at its width" {
  container = Container(:fill).from(600, halves)
  expect container.rule_at(599.99) == :fill
  expect container.rule_at(600) == halves
}

test "breakpoints can be added in any order" {
  container = Container(:fill).from(1000, thirds).from(600, halves)
  expect container.rule_at(999) == halves
  expect container.rule_at(1000) == thirds
}

test "of two rules for one breakpoint, the later wins" {
  expect Container(:fill).from(600, halves).from(600, thirds).rule_at(600) == thirds
  expect Container(:fill).from(0, halves).rule_at(0) == halves
}

test "a range ends just before the next breakpoint of any container" {
  layout = [Container(:fill).from(768, :padding(32)), Container(:fill).from(600, halves)]
  expect before_next_breakpoint(layout, Screens {}) == Screens { min: 320, max: 599.99 }
  expect before_next_breakpoint(layout, Screens { min: 600 }).max == 767.99
  expect before_next_breakpoint(layout, Screens { min: 600, max: 768 }).max == 767.99
  expect before_next_breakpoint(layout, Screens { min: 768 }).max == 3840
}

test "a grid's gaps can't add up to more than the longest length" {
  expect gaps_fit(1001, 1000) and gaps_fit(Int.max_value(), 0)
  expect not gaps_fit(1002, 1000)
  expect not gaps_fit(1_000_000_000_000, 1_000_000)
}
