// The images that are refused, and why.

import /responsive {
  Container, Crops, Density, Format, Image, Ladder, Options, Point, Rectangle, Screens, Side, Sizes,
  WidthStep, picture,
}
import /src/model { hides }
import ./samples { ann, dimensions, harbor, shows }

test "an image that no screen shows is refused" {
  expect picture(ann, [Container(:max_width(30)), Container(:padding(16))]) fails :never_visible
}

test "a refused name is told what a name has to be" {
  name = each("./harbor", "a//b", "../harbor", "9:30")
  expect picture(Image { ..harbor, name }, []) fails problem
    and problem.text()
      == `the image's name has to be a relative path with no drive, backslash or NUL, and no part that's empty, "." or ".."`
}

test "a tall image is refused if its file couldn't be written and read back" {
  (format, height) = each((Format.avif, 40_000), (:jpeg, 65_535), (:png, 1_000_001))
  infographic = Image { ..ann, height, formats: [format] }
  expect picture(infographic, []) fails :too_large_for(refused) and refused == format
}

test "a source that's too tall for its format can be cropped to fit" {
  tall = Image { ..harbor, width: 1000, height: 40_000, formats: [:webp] }
  layout = [Container(:fixed(500))]
  expect picture(tall, layout) fails :too_large_for(:webp)

  found = picture(Image { ..tall, crops: Crops(:ratio(1, 1)) }, layout)
  expect shows(found, 0, 19_500, 1000, 1000)
    and dimensions(found.files) == [(500, 500), (1000, 1000)]
}

test "an image with several problems is refused for the first of them" {
  hidden = [Container(:fixed(0))]
  faulty = Image { ..harbor, name: "./harbor", formats: [] }
  focus = Point { x: -1, y: 0 }
  expect picture(Image { ..faulty, focus }, hidden) fails :focus_outside_source(_)

  outside = Crops(:rectangle(Rectangle { left: 2501, top: 0, width: 500, height: 400 }))
  expect picture(Image { ..faulty, crops: outside, focus }, hidden) fails :focus_outside_source(_)
  expect picture(Image { ..faulty, crops: outside }, hidden) fails :rectangle_outside_source(_)

  crops = each(Crops(:whole), Crops(:whole).from(600, :ratio(1, 1)))
  expect picture(Image { ..faulty, crops }, hidden) fails :never_visible
  expect picture(Image { ..faulty, crops }, []) fails :bad_name
  expect picture(Image { ..faulty, crops, name: "harbor" }, []) fails :no_formats
  expect picture(
    Image { ..harbor, height: 200_000, formats: [:jpeg, :png] },
    [],
  ) fails :hidden_format(:png)
}

test "extreme numbers still give a picture, if its files fit their format" (
  layout: List<Container>,
  screens: Screens,
  density: Density,
  width: Side,
  height: Side,
  step: WidthStep,
) {
  options = Options { screens, ladder: Ladder { densities: [1, density], step: each(1, step) } }
  image = Image { ..ann, width, height, formats: [:png] }
  shown = layout + [Container(:min_width(1))]
  unrounded = Ladder { ..options.ladder, step: 1 }
  widest = unrounded.widths(Sizes(shown, screens), width).last() else {
    expect hides(layout, screens.min) and hides(layout, screens.max)
    expect picture(image, shown, options) fails :never_visible
    return
  }

  tallest = height.mul_div(widest, width, :half_up) else panic("it's no taller than the source")
  if max(widest, tallest) > 1_000_000 {
    expect picture(image, shown, options) fails :too_large_for(:png)
    return
  }

  files = picture(image, shown, options).files
  expect files.size > 0 and files.all(file => file.width <= width and file.height <= height)
}
