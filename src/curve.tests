import ./layout { Columns }
import ./model { Block, Extent, laid_out_width, layout_of }

fn Curve.pixels_at(self, screen: Px) -> F64 {
  float(@line_at(screen)).clamp(float(@low), float(@high)) / float(@denominator) / 100.0
}

fn float(number: Integer) -> F64 { number.to_float() else panic("no test nests that deeply") }

fn width_in(rule: Rule, screen: Px) -> F64 {
  Curve([Container(rule)], Screens {}).pixels_at(screen)
}

test "each rule sizes its content as CSS would" {
  expect width_in(:fill, 1000) == 1000.0
  expect width_in(:padding(16), 1000) == 968.0
  expect width_in(:beside(300), 1000) == 700.0
  expect width_in(:max_width(800), 1000) == 800.0
  expect width_in(:min_width(1200), 1000) == 1200.0
  expect width_in(:fixed(48), 1000) == 48.0
  expect width_in(:columns(Columns { count: 3, gap: 20 }), 1000) == 320.0
  expect width_in(:columns(Columns { count: 3, gap: 20, span: 2 }), 1000) == 660.0
}

test "content shrinks to nothing, but the gaps that it covers don't" {
  expect width_in(:padding(200), 320) == 0.0
  expect width_in(:columns(Columns { count: 12, gap: 40, span: 3 }), 320) == 80.0
}

test "a curve agrees with the model" (page: List<Block>, screen: Extent) {
  steady = page.map(block => Block { base: block.base, queries: [] })
  curve = Curve(layout_of(steady), Screens { min: 0 })
  expect (curve.pixels_at(screen) - laid_out_width(steady, screen)).abs() < 0.000001
}

test "a curve bends where a limit starts or stops applying" {
  layout = [Container(:beside(100)), Container(:min_width(400)), Container(:max_width(900))]
  curve = Curve(layout, Screens {})
  expect curve.first_range(Screens {})
    == Range { screens: Screens { max: 499.99 }, width: Length { px: 400 } }
  expect curve.first_range(Screens { min: 500 })
    == Range { screens: Screens { min: 500, max: 999.99 }, width: Length { vw: 100, px: -100 } }
  expect curve.first_range(Screens { min: 1000 })
    == Range { screens: Screens { min: 1000 }, width: Length { px: 900 } }
}

test "a curve with no limits is one range" {
  curve = Curve([Container(:columns(Columns { count: 3, gap: 20, span: 2 }))], Screens {})
  expect curve.first_range(Screens {})
    == Range { screens: Screens {}, width: Length { vw: 66.6667, px: -6.67 } }
}
