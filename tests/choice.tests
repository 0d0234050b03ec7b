// The file that a browser takes, worked out from the markup's text.

import /responsive {
  Container, Density, Format, Image, Ladder, Options, Px, Screens, WidthStep, columns, picture,
}
import /src/browser {
  expect_suitable_file, read_sizes, read_srcset, start_tags, taken_element, taken_width, value_of,
}
import /src/model {
  Block, Extent, Photo, asked_region, image_of, laid_out_width, layout_of, numbers_of,
}
import ./samples { ann }

type Supported = Px where 320 <= it <= 3840
type SourceWidth = Int where 1 <= it <= 8000

type Screen = Px where it <= 8000
type Quarters = Int where 1 <= it <= 16

// Returns the supported screens at and just below each breakpoint, and the two ends.
fn edges_of(breakpoints: [Px], screens: Screens) -> List<Px> {
  below = breakpoints.filter(screen => screen > 0).map(screen => Px(screen - 0.01))
  (below + breakpoints + [screens.min, screens.max]).filter(screen => screens.has(screen))
}

// The test of crops reads the markup at every breakpoint, which is slow if there are hundreds.
type ShortPage = List<Block> where it.size <= 6 and it.all(block => block.queries.size <= 6)

test "a fraction of a pixel doesn't send a browser to the next file" {
  img = start_tags(picture(ann, [Container(:fixed(1000)), Container(columns(3))]).markup).last()
    else panic("there's no tag")
  expect value_of(img, "sizes") == "333.33px"
  expect taken_width(value_of(img, "srcset"), 333.33, 1.0) == 334
  expect taken_width(value_of(img, "srcset"), 333.33, 2.0) == 667
}

test "a browser gets a file that's sharp and not wasteful" (
  page: List<Block>,
  screen: Supported,
  source_width: SourceWidth,
) {
  shown = laid_out_width(page, screen)
  found = picture(Image { ..ann, width: source_width }, layout_of(page)) catch :never_visible {
    expect shown < 0.01  // So little can be declared as 0px.
    return
  }

  for tag in start_tags(found.markup)[1..] {
    (_, declared) = read_sizes(value_of(tag, "sizes"), F64(screen))
    expect (declared - shown).abs() < 1.0

    for density in [1.0, 2.0] {
      srcset = value_of(tag, "srcset")
      expect_suitable_file(srcset, declared, density, source_width, spare_percent: 25)
    }
  }
}

test "the markup follows the caller's screens and ladder" (
  page: List<Block>,
  a: Screen,
  b: Screen,
  c: Screen,
  source_width: SourceWidth,
  quarters: [Quarters; 2],
  spare_percent: u8,
  step: WidthStep,
) {
  probes = [a, b, c].sorted()
  densities: List<Density> = quarters.map(count => Density.units(250 * count))
  ladder = Ladder { densities, spare_percent, step: each(1, 50, step) }
  options = Options { screens: Screens { min: probes[0], max: probes[2] }, ladder }
  image = Image { ..ann, width: source_width, height: 1, formats: [:avif, :webp, :gif] }
  found = picture(image, layout_of(page), options) catch :never_visible {
    expect probes.all(screen => laid_out_width(page, screen) < 0.01)
    return
  }

  for tag in start_tags(found.markup)[1..] {
    expect value_of(tag, "sizes") == found.sizes.text()
    for screen in probes {
      (_, declared) = read_sizes(value_of(tag, "sizes"), F64(screen))
      expect (declared - laid_out_width(page, screen)).abs() < 1.0

      for density in ladder.densities {
        srcset = value_of(tag, "srcset")
        expect_suitable_file(srcset, declared, F64(density), source_width, spare_percent)
      }
    }
  }
}

test "whichever format a browser reads, it gets a sharp file of the crop that was asked for" (
  page: ShortPage,
  photo: Photo,
  narrowest: Extent,
  extra_screen: Extent,
) {
  set_time_limit(120s)
  formats = each(List<Format>(), [:avif]) + [Format.webp, each(Format.gif, :webp)]
  screens = Screens { min: each(0, narrowest) }
  breakpoints = page.flat_map(one => one.queries.map(query => Px(query.0)))
    + photo.queries.map(query => Px(query.0))
  probes = edges_of(breakpoints + [Px(extra_screen)], screens)
  found = picture(image_of(photo, formats), layout_of(page), Options {
    screens,
  }) catch :never_visible {
    expect probes.all(screen => laid_out_width(page, screen) < 0.01)
    return
  }

  elements = start_tags(found.markup)[1..]
  var reached = Set<Int>()
  for screen in probes {
    shown = laid_out_width(page, screen)
    for format in formats {
      at = taken_element(elements, F64(screen), format.media_type)
      reached.add(at)
      (_, declared) = read_sizes(value_of(elements[at], "sizes"), F64(screen))
      expect (declared - shown).abs() < 1.0

      for density in [1.0, 2.0] {
        srcset = value_of(elements[at], "srcset")
        width = taken_width(srcset, declared, density)
        address = read_srcset(srcset).first_where(one => one.width == width)?.url
        file =
          found.files.first_where(one => address == "/{one.path}") else panic("it isn't listed")
        expect file.format == format and file.width == width
        expect shown < 0.01 or numbers_of(file.region) == asked_region(photo, screen)
        expect_suitable_file(srcset, declared, density, file.region.width, spare_percent: 25)
      }
    }
  }

  expect reached.size == elements.size
}
