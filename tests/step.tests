// Rounding widths up to a step.

import /responsive {
  Container, Crops, Format, Image, Ladder, Options, Px, Rectangle, Sizes, WidthStep, picture,
}
import /src/browser { start_tags, value_of }
import /src/model { Block, Photo, image_of, layout_of, numbers_of }
import ./samples { cards, dimensions, file_widths, harbor, with_step }

type Nudge = Int where -200 <= it <= 200
type Tallness = Int where 1 <= it <= 3000

test "a step of 1 is the same as none" {
  found = picture(harbor, cards, with_step(1))
  expect file_widths(found) == [295, 370, 463, 580, 726, 908, 1136]
  expect found == picture(harbor, cards)
}

test "a step rounds the cards' files, and leaves their sizes" {
  found = picture(harbor, cards, with_step(50))
  expect file_widths(found) == [300, 350, 400, 450, 550, 650, 800, 950, 1150]
  expect Ladder { step: 50 }.widths(Sizes(cards), 3000) == file_widths(found)

  img = start_tags(found.markup)[1]
  expect img.get("src") == "/harbor-1150.jpg"
  expect img.get("width") == "1150" and img.get("height") == "767"
  expect value_of(img, "sizes") == value_of(start_tags(picture(harbor, cards).markup)[1], "sizes")
}

test "a coarse step leaves some of the cards' files as they are" {
  expect file_widths(picture(harbor, cards, with_step(200)))
    == [319, 400, 479, 600, 639, 800, 1000, 1200]
}

test "with a step, an article shares files with the cards" {
  article = picture(harbor, [Container(:max_width(760)), Container(:padding(20))], with_step(50))
  expect file_widths(article) == [350, 400, 450, 550, 650, 800, 1000, 1200, 1450]
  expect article.files[..6] == picture(harbor, cards, with_step(50)).files[1..7]
}

test "with a step, two thumbnails have the same files and their own sizes" {
  width = each(360, 380)
  found = picture(harbor, [Container(:fixed(Px(width)))], with_step(100))
  expect found.files.map(file => file.path) == ["harbor-400.jpg", "harbor-800.jpg"]
  expect dimensions(found.files) == [(400, 267), (800, 533)]
  expect value_of(start_tags(found.markup)[1], "sizes") == "{width}px"
}

test "each crop range of a hero rounds its own files" {
  hero = Image { ..harbor, crops: Crops(:ratio(4, 5)).from(768, :whole) }
  found = picture(hero, [], Options { ladder: Ladder { spare_percent: 100, step: 100 } })
  expect found.markup == """
    <picture>
      <source media="(min-width: 768px)" type="image/jpeg" srcset="/harbor-1500.jpg 1500w, /harbor-3000.jpg 3000w" sizes="100vw" width="3000" height="2000">
      <img alt="Boats" width="1600" height="2000" loading="lazy" src="/harbor-700-0-1600x2000-1600.jpg" srcset="/harbor-700-0-1600x2000-400.jpg 400w, /harbor-700-0-1600x2000-800.jpg 800w, /harbor-700-0-1600x2000-1600.jpg 1600w" sizes="100vw">
    </picture>
    """

  expect dimensions(found.files[2..]) == [(400, 500), (800, 1000), (1600, 2000)]
  expect found.files[2..].all(file => numbers_of(file.region) == (700, 0, 1600, 2000))
}

test "rounding stops at a region's width, though the source is wider" {
  crops = Crops(:rectangle(Rectangle { left: 100, top: 50, width: 570, height: 400 }))
  found = picture(Image { ..harbor, crops }, [Container(:fixed(280))], with_step(100))
  expect dimensions(found.files) == [(300, 211), (570, 400)]
}

test "the step changes no sizes, media or region" (
  page: List<Block>,
  photo: Photo,
  step: WidthStep,
) {
  image = image_of(photo, [:avif, :png])
  options = with_step(each(step, 50))
  plain = picture(image, layout_of(page)) catch :never_visible {
    expect picture(image, layout_of(page), options) fails :never_visible
    return
  }

  found = picture(image, layout_of(page), options)
  expect found.sizes == plain.sizes and found.ranges == plain.ranges
  expect start_tags(found.markup).map(tag => (tag.name, tag.get("media"), tag.get("sizes")))
    == start_tags(plain.markup).map(tag => (tag.name, tag.get("media"), tag.get("sizes")))
}

test "a need that would be rounded past its format's limit stays as it is" {
  mural = Image { ..harbor, width: 20_000, formats: [:webp] }
  layout = [Container(:fixed(8175))]
  expect file_widths(picture(mural, layout)) == [8175, 16_350]
  expect file_widths(picture(mural, layout, with_step(100))) == [8200, 16_350]
}

test "an infographic is rounded only as far as all of its formats allow" {
  infographic = Image { ..harbor, width: 1000, height: 20_000, formats: [:webp, :jpeg] }
  layout = [Container(:fixed(405))]
  expect dimensions(picture(infographic, layout, with_step(50)).files)
    == [(450, 9000), (810, 16_200)].repeat(2)
  expect file_widths(picture(Image { ..infographic, formats: [:jpeg] }, layout, with_step(50)))
    == [450, 850]
  expect Ladder { step: 50 }.widths(Sizes(layout), 1000) == [450, 850]

  options = with_step(each(1, 50))
  expect picture(infographic, [Container(:fixed(410))], options) fails :too_large_for(:webp)
}

test "a panorama that just fits WebP isn't rounded in any format" {
  panorama = Image { ..harbor, width: 20_000, height: 100, formats: [:webp, :jpeg] }
  options = Options { ladder: Ladder { densities: [1], step: 100 } }
  expect dimensions(picture(panorama, [Container(:fixed(16_350))], options).files)
    == [(16_350, 82)].repeat(2)
}

test "a format's limit stops the rounding in one crop range only" {
  crops = Crops(:ratio(1, 1)).from(600, :whole)
  infographic = Image { ..harbor, width: 1000, height: 20_000, formats: [:webp], crops }
  found = picture(infographic, [Container(:fixed(405))], with_step(50))
  [_, source, img] = start_tags(found.markup) else panic("there are two elements")
  expect source.get("srcset") == "/harbor-450.webp 450w, /harbor-810.webp 810w"
  expect img.get("srcset")
    == "/harbor-0-9500-1000x1000-450.webp 450w, /harbor-0-9500-1000x1000-850.webp 850w"
  expect dimensions(found.files) == [(450, 9000), (810, 16_200), (450, 450), (850, 850)]
  expect found.files[2..].all(file => numbers_of(file.region) == (0, 9500, 1000, 1000))
}

// The image is shown about as wide as one of its formats allows, where rounding could tip it over.
test "near a format's limit, the step changes no refusal, and rounds wherever the file would fit" (
  limiting: Format,
  other: Format,
  percent_tall: Tallness,
  nudges: [Nudge; 2],
  any_step: WidthStep,
) {
  step = each(any_step, 50)
  edge = limiting.max_side * 100 / max(100, percent_tall)
  (need, width) = (min(edge + nudges[0], 1_000_000), edge + 200 + nudges[1])
  height = width * percent_tall / 100
  formats: List<Format> = if limiting.is_universal and other.is_universal {
    [limiting]
  } else {
    [other, limiting]
  }

  crops = Crops(:rectangle(Rectangle { left: 7, top: 0, width, height }))
  image = Image { ..harbor, width: width + 7, height: 2 * height, formats, crops }
  layout = [Container(:fixed(Px(need)))]
  ladder = Ladder { densities: [1], step }
  plain = picture(image, layout, Options { ladder: Ladder { ..ladder, step: 1 } }) catch problem {
    expect picture(image, layout, Options { ladder }) fails same and same == problem
    return
  }

  // This asks for files of a source that's the size of the region.
  rounded = ladder.widths(Sizes(layout), width)
  expected = Image { ..harbor, width, height, formats }.files(rounded) catch _ { plain.files }
  expect dimensions(picture(image, layout, Options { ladder }).files) == dimensions(expected)
}
