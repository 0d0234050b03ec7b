// Crops, and the crop ranges that they give.

import /responsive {
  Container, Crop, Crops, Image, Ladder, Offset, Options, Point, Rectangle, Region, Screens, Side,
  Sizes, picture,
}
import /src/browser { read_srcset, start_tags, value_of }
import /src/model { Block, Extent, Photo, image_of, layout_of, modeled_ranges, numbers_of }
import ./samples { ann, cards, dimensions, harbor, shows, with_step }

test "a hero is upright on phones and whole on desktops" {
  hero = Image { ..harbor, formats: [:avif, :jpeg], crops: Crops(:ratio(4, 5)).from(768, :whole) }
  found = picture(hero, [], Options { ladder: Ladder { spare_percent: 100 } })
  expect found.markup == """
    <picture>
      <source media="(min-width: 768px)" type="image/avif" srcset="/harbor-1499.avif 1499w, /harbor-3000.avif 3000w" sizes="100vw" width="3000" height="2000">
      <source media="(min-width: 768px)" type="image/jpeg" srcset="/harbor-1499.jpg 1499w, /harbor-3000.jpg 3000w" sizes="100vw" width="3000" height="2000">
      <source type="image/avif" srcset="/harbor-700-0-1600x2000-383.avif 383w, /harbor-700-0-1600x2000-767.avif 767w, /harbor-700-0-1600x2000-1536.avif 1536w" sizes="100vw">
      <img alt="Boats" width="1536" height="1920" loading="lazy" src="/harbor-700-0-1600x2000-1536.jpg" srcset="/harbor-700-0-1600x2000-383.jpg 383w, /harbor-700-0-1600x2000-767.jpg 767w, /harbor-700-0-1600x2000-1536.jpg 1536w" sizes="100vw">
    </picture>
    """

  expect dimensions(found.files[..4]) == [(1499, 999), (3000, 2000)].repeat(2)
  expect dimensions(found.files[4..]) == [(383, 479), (767, 959), (1536, 1920)].repeat(2)
  expect found.ranges.map(range => (range.screens, range.region)) == [
    (Screens { min: 768 }, Region { left: 0, top: 0, width: 3000, height: 2000 }),
    (Screens { max: 767.99 }, Region { left: 700, top: 0, width: 1600, height: 2000 }),
  ]
}

test "one ratio needs no media, and follows the focus" {
  layout = [Container(:fixed(100))]
  wide = picture(Image { ..harbor, crops: Crops(:ratio(16, 9)) }, layout)
  expect shows(wide, 0, 156, 3000, 1688) and dimensions(wide.files) == [(100, 56), (200, 113)]
  expect not wide.markup.contains("media")

  square = Image { ..harbor, crops: Crops(:ratio(1, 1)) }
  (x, y, left) = each((1200, 300, Offset(200)), (2900, 300, 1000), (3000, 2000, 1000))
  expect shows(picture(Image { ..square, focus: Point { x, y } }, layout), left, 0, 2000, 2000)
  expect shows(picture(Image { ..square, width: 3001 }, layout), 500, 0, 2000, 2000)
  expect picture(
    Image { ..square, focus: Point { x: each(3001, -1), y: 0 } },
    layout,
  ) fails :focus_outside_source(_)
}

test "a rectangle's files are no wider than it is, and it has to be inside the source" {
  layout = [Container(:fixed(300))]
  exact = Rectangle { left: 100, top: 50, width: 500, height: 400 }
  files = picture(Image { ..harbor, crops: Crops(:rectangle(exact)) }, layout).files
  expect files.map(file => file.path)
    == ["harbor-100-50-500x400-300.jpg", "harbor-100-50-500x400-500.jpg"]
  expect dimensions(files) == [(300, 240), (500, 400)]

  at_edge = Crops(:rectangle(Rectangle { ..exact, left: 2500, top: 0 }))
  expect shows(picture(Image { ..harbor, crops: at_edge }, layout), 2500, 0, 500, 400)

  outside = Rectangle { ..exact, left: 2501, top: 0 }
  crops = each(Crops(:rectangle(outside)), Crops(:whole).from(5000, :rectangle(outside)))
  expect picture(Image { ..harbor, crops }, layout) fails :rectangle_outside_source(refused)
    and refused == outside
}

test "each crop range has its own sizes and widths" {
  found = picture(Image { ..harbor, crops: Crops(:ratio(1, 1)).from(800, :ratio(16, 9)) }, cards)
  [_, source, img] = start_tags(found.markup) else panic("there are two elements")
  expect source.get("media") == "(min-width: 800px)" and source.get("height") == "513"
  expect source.get("sizes")
    == "(min-width: 1200px) 362.67px, (min-width: 1000px) calc(33.3333vw - 37.33px), calc(50vw - 44px)"
  expect read_srcset(value_of(source, "srcset")).map(one => one.width) == [364, 456, 729, 912]
  expect img.get("sizes")
    == "(min-width: 768px) calc(50vw - 44px), (min-width: 600px) calc(50vw - 28px), calc(100vw - 32px)"
  expect dimensions(found.files[4..])
    == [295, 370, 463, 580, 726, 908, 1136].map(side => (side, side))
  expect found.sizes == Sizes(cards)
}

test "crops that change nothing give the same picture as none" {
  all = Rectangle { left: 0, top: 0, width: 3000, height: 2000 }
  crops = Crops(each(Crop.whole, :rectangle(all))).from(600, :ratio(3, 2)).from(5000, :ratio(1, 1))
  expect picture(Image { ..harbor, crops }, cards) == picture(harbor, cards)
}

test "a crop that comes back shares its files" {
  crops = Crops(:ratio(1, 1)).from(1000, :ratio(1, 1)).from(600, :whole)
  found = picture(Image { ..harbor, crops }, [Container(:fixed(100))])
  expect start_tags(found.markup)[1..].map(tag => {
    "{tag.name} {tag.get("media") else "-"} {value_of(tag, "width")} x {value_of(tag, "height")}"
  })
    == [
      "source (min-width: 1000px) 200 x 200",
      "source (min-width: 600px) 200 x 133",
      "img - 200 x 200",
    ]

  expect found.files.map(file => file.path) == [
    "harbor-500-0-2000x2000-100.jpg",
    "harbor-500-0-2000x2000-200.jpg",
    "harbor-100.jpg",
    "harbor-200.jpg",
  ]
}

test "the crop ranges are the model's, and each is like a picture of its own" (
  page: List<Block>,
  photo: Photo,
  narrowest: Extent,
) {
  options = Options { ..with_step(each(1, 50)), screens: Screens { min: each(0, narrowest) } }
  image = image_of(photo, [:avif, :png])
  expected = modeled_ranges(page, photo, options.screens)
  found = picture(image, layout_of(page), options) catch :never_visible {
    expect expected.is_empty()
    return
  }

  expect found.ranges.map(range => (range.screens.min, numbers_of(range.region)))
    == expected.reversed()
  elements = start_tags(found.markup)[1..]
  for at, range in found.ranges {
    source = Image {
      ..ann,
      width: range.region.width,
      height: range.region.height,
      formats: image.formats,
    }

    alone = picture(source, layout_of(page), Options { ..options, screens: range.screens })
    offered = elements[2 * at..2 * at + 2].flat_map(tag => read_srcset(value_of(tag, "srcset")))
    files = offered.filter_map(one => found.files.first_where(file => one.url == "/{file.path}"))
    expect range.sizes == alone.sizes and dimensions(files) == dimensions(alone.files)
  }

  var addresses = List<Text>()
  for tag in elements {
    for candidate in read_srcset(value_of(tag, "srcset")) { addresses.push_unique(candidate.url) }
  }

  expect found.files.map(file => "/{file.path}") == addresses
}

test "no focus or rectangle panics, or gives a region outside the source" (
  crops: Crops,
  focus: Point?,
  width: Side,
  height: Side,
) {
  image = Image { ..harbor, width, height, formats: [:png], crops, focus }
  found = picture(image, cards) catch problem {
    expect problem is :focus_outside_source(_) | :rectangle_outside_source(_) | :too_large_for(:png)
    return
  }

  for file in found.files {
    expect file.region.left + file.region.width <= width and file.width <= file.region.width
    expect file.region.top + file.region.height <= height and file.height <= file.region.height
  }
}
