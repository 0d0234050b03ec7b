import html
import url
import ./src/browser { expect_suitable_file, read_sizes, read_srcset, taken_element, taken_width }
import ./src/model {
  Block, Extent, Photo, asked_region, hides, image_of, laid_out_width, layout_of, modeled_ranges,
  numbers_of,
}

const ann = Image { name: "team/ann", width: 900, height: 600, alt: "Ann", formats: [:jpeg, :avif] }

test "an avatar's markup" {
  avatar = picture(ann, [Container(:fixed(48))], Options { base_url: "/img", class: "round" })
  expect avatar.markup == """
    <picture>
      <source type="image/avif" srcset="/img/team/ann-48.avif 48w, /img/team/ann-96.avif 96w" sizes="48px">
      <img alt="Ann" class="round" width="96" height="64" loading="lazy" src="/img/team/ann-96.jpg" srcset="/img/team/ann-48.jpg 48w, /img/team/ann-96.jpg 96w" sizes="48px">
    </picture>
    """
}

test "a grid of cards" {
  expect picture(ann, cards).sizes.text().split_text(", ").list() == [
    "(min-width: 1200px) 362.67px",
    "(min-width: 1000px) calc(33.3333vw - 37.33px)",
    "(min-width: 768px) calc(50vw - 44px)",
    "(min-width: 600px) calc(50vw - 28px)",
    "calc(100vw - 32px)",
  ]
}

test "content that spans columns covers them and the gaps between them" {
  expect Sizes([Container(:fixed(1176)), Container(columns(12, gap: 24, span: 8))]).text()
    == "776px"
  expect Sizes([Container(columns(100, span: 40))]).text() == "40vw"
  expect Sizes([Container(:beside(24)), Container(columns(3, span: 2))]).text()
    == "calc(66.6667vw - 16px)"
}

test "columns are one wide with no gap, unless the caller says otherwise" {
  expect Sizes([Container(columns(4))]).text() == "25vw"
}

test "what a caller leaves out is as README.md says" {
  screens = Screens { min: 320, max: 3840 }
  ladder = Ladder { densities: [1, 2], spare_percent: 25, step: 1 }
  expect Options {} == Options { base_url: "/", screens, ladder, loading: :lazy, class: "" }
  expect Screens {} == screens and Ladder {} == ladder
  expect Sizes([]) == Sizes([], screens)

  // The source is wide enough that it doesn't cut the ladder short.
  poster = Image { ..ann, width: 9000 }
  expect picture(poster, []) == picture(poster, [], Options {})
}

test "one format needs no source element" {
  markup = picture(Image { ..ann, formats: [each(Format.all)] }, []).markup
  expect start_tags(markup).map(tag => tag.name) == ["picture", "img"]
}

test "an image that no screen shows is refused" {
  expect picture(ann, [Container(:max_width(30)), Container(:padding(16))]) fails :never_visible
}

test "a tall image is refused if its file couldn't be written and read back" {
  (format, height) = each((Format.avif, 40_000), (:jpeg, 65_535), (:png, 1_000_001))
  infographic = Image { ..ann, height, formats: [format] }
  expect picture(infographic, []) fails :too_large_for(refused) and refused == format
}

fn start_tags(markup: Str) -> List<html.Tag> {
  html.tokens(markup).filter_map(token => if token is :start(tag) { tag } else { none })
}

fn value_of(tag: html.Tag, name: Str) -> Text {
  tag.get(name) else panic("an attribute is missing")
}

type Supported = Px where 320 <= it <= 3840
type SourceWidth = Int where 1 <= it <= 8000

test "a browser gets a file that's sharp and not wasteful" (
  page: List<Block>,
  screen: Supported,
  source_width: SourceWidth,
) {
  shown = laid_out_width(page, screen)
  found = picture(Image { ..ann, width: source_width }, layout_of(page)) catch :never_visible {
    expect shown < 0.01  // So little can be declared as 0px.
    return
  }

  for tag in start_tags(found.markup)[1..] {
    (_, declared) = read_sizes(value_of(tag, "sizes"), F64(screen))
    expect (declared - shown).abs() < 1.0

    for density in [1.0, 2.0] {
      srcset = value_of(tag, "srcset")
      expect_suitable_file(srcset, declared, density, source_width, spare_percent: 25)
    }
  }
}

type Screen = Px where it <= 8000
type Quarters = Int where 1 <= it <= 16

test "the markup follows the caller's screens and ladder" (
  page: List<Block>,
  a: Screen,
  b: Screen,
  c: Screen,
  source_width: SourceWidth,
  quarters: [Quarters; 2],
  spare_percent: u8,
  step: WidthStep,
) {
  probes = [a, b, c].sorted()
  densities: List<Density> = quarters.map(count => Density.units(250 * count))
  ladder = Ladder { densities, spare_percent, step: each(1, 50, step) }
  options = Options { screens: Screens { min: probes[0], max: probes[2] }, ladder }
  image = Image { ..ann, width: source_width, height: 1, formats: [:avif, :webp, :gif] }
  found = picture(image, layout_of(page), options) catch :never_visible {
    expect probes.all(screen => laid_out_width(page, screen) < 0.01)
    return
  }

  for tag in start_tags(found.markup)[1..] {
    expect value_of(tag, "sizes") == found.sizes.text()
    for screen in probes {
      (_, declared) = read_sizes(value_of(tag, "sizes"), F64(screen))
      expect (declared - laid_out_width(page, screen)).abs() < 1.0

      for density in ladder.densities {
        srcset = value_of(tag, "srcset")
        expect_suitable_file(srcset, declared, F64(density), source_width, spare_percent)
      }
    }
  }
}

test "breakpoints beyond the usual screens reach the markup" {
  layout = [Container(:fixed(100)).from(300, :fixed(200)).from(5000, :fixed(400))]
  markup = picture(ann, layout, Options { screens: Screens { min: 200, max: 6000 } }).markup
  for tag in start_tags(markup)[1..] {
    expect value_of(tag, "sizes") == "(min-width: 5000px) 400px, (min-width: 300px) 200px, 100px"
  }
}

test "the img loads as the caller asked" {
  loading = each(Loading.all)
  img = start_tags(picture(ann, [], Options { loading }).markup)[2]
  expect img.get("loading") == if loading == :lazy { "lazy" } else { none }
  expect img.get("fetchpriority") == if loading == :priority { "high" } else { none }
}

test "every address leads from the page to its file" {
  (base_url, folder) = each(
    ("/img", "https://site.test/img/"),
    ("", "https://site.test/blog/"),
    (",my photos/", "https://site.test/blog/,my%20photos/"),
    ("https://cdn.test/q_80,f&g", "https://cdn.test/q_80,f&g/"),
  )

  name = each("team/ann", "data:a, b?c#d", "%2e%2e/é")
  formats = each(List<Format>(), [:avif, :webp]) + [each(Format.all)]
  found = picture(Image { ..ann, name, formats }, [Container(:fixed(48))], Options { base_url })
  elements = start_tags(found.markup)[1..]
  addresses = elements.flat_map(tag => read_srcset(value_of(tag, "srcset"))).map(one => one.url)
  expect addresses.size == found.files.size
  expect elements[elements.size - 1].get("src") == addresses[addresses.size - 1]

  for at, file in found.files {
    fetched = url.resolve("https://site.test/blog/post", addresses[at]) else panic("it's no URL")
    expect not fetched.has('?') and not fetched.has('#')
    expect fetched.strip_prefix(folder)?.percent_decode() == file.path
  }
}

test "a fraction of a pixel doesn't send a browser to the next file" {
  img = start_tags(picture(ann, [Container(:fixed(1000)), Container(columns(3))]).markup).last()
    else panic("there's no tag")
  expect value_of(img, "sizes") == "333.33px"
  expect taken_width(value_of(img, "srcset"), 333.33, 1.0) == 334
  expect taken_width(value_of(img, "srcset"), 333.33, 2.0) == 667
}

test "the markup offers exactly the files, whatever the text" (word: Text, alt: Text, class: Text) {
  image = Image { ..ann, name: "photo{word}s", alt, formats: [:png, :webp, :avif] }
  found = picture(image, [], Options { class }) catch :bad_name {
    expect ["\0", `\`, "//", "/./", "/../"].any(part => word.contains(part))
    return
  }

  elements = start_tags(found.markup)
  expect elements.map(tag => tag.name) == ["picture", "source", "source", "img"]
  expect elements[1..3].map(tag => value_of(tag, "type")) == ["image/avif", "image/webp"]

  // HTML has no way to hold a NUL.
  expect elements[3].get("alt") == alt.replace("\0", "\u{fffd}")
  expect (elements[3].get("class") else "") == class.replace("\0", "\u{fffd}")

  offered = elements[1..].flat_map(tag => read_srcset(value_of(tag, "srcset")))
  expect offered.size == found.files.size
  for at, file in found.files {
    expect offered[at].url.percent_decode() == "/{file.path}" and offered[at].width == file.width
  }
}

test "extreme numbers still give a picture, if its files fit their format" (
  layout: List<Container>,
  screens: Screens,
  density: Density,
  width: Side,
  height: Side,
  step: WidthStep,
) {
  options = Options { screens, ladder: Ladder { densities: [1, density], step: each(1, step) } }
  image = Image { ..ann, width, height, formats: [:png] }
  shown = layout + [Container(:min_width(1))]
  unrounded = Ladder { ..options.ladder, step: 1 }
  widest = unrounded.widths(Sizes(shown, screens), width).last() else {
    expect hides(layout, screens.min) and hides(layout, screens.max)
    expect picture(image, shown, options) fails :never_visible
    return
  }

  tallest = height.mul_div(widest, width, :half_up) else panic("it's no taller than the source")
  if max(widest, tallest) > 1_000_000 {
    expect picture(image, shown, options) fails :too_large_for(:png)
    return
  }

  files = picture(image, shown, options).files
  expect files.size > 0 and files.all(file => file.width <= width and file.height <= height)
}

const harbor = Image { name: "harbor", width: 3000, height: 2000, alt: "Boats", formats: [:jpeg] }

const cards: List<Container> = [
  Container(:max_width(1200)),
  Container(:padding(16)).from(768, :padding(32)),
  Container(:fill).from(600, columns(2, gap: 24)).from(1000, columns(3, gap: 24)),
]

fn dimensions(files: [File]) -> List<(Int, Int)> {
  files.map(file => (Int(file.width), Int(file.height)))
}

fn shows(found: Picture, left: Offset, top: Offset, width: Side, height: Side) -> Bool {
  region = Region { left, top, width, height }
  found.ranges.map(range => range.region) == [region]
    and found.files.all(file => file.region == region)
}

test "a hero is upright on phones and whole on desktops" {
  hero = Image { ..harbor, formats: [:avif, :jpeg], crops: Crops(:ratio(4, 5)).from(768, :whole) }
  found = picture(hero, [], Options { ladder: Ladder { spare_percent: 100 } })
  expect found.markup == """
    <picture>
      <source media="(min-width: 768px)" type="image/avif" srcset="/harbor-1499.avif 1499w, /harbor-3000.avif 3000w" sizes="100vw" width="3000" height="2000">
      <source media="(min-width: 768px)" type="image/jpeg" srcset="/harbor-1499.jpg 1499w, /harbor-3000.jpg 3000w" sizes="100vw" width="3000" height="2000">
      <source type="image/avif" srcset="/harbor-700-0-1600x2000-383.avif 383w, /harbor-700-0-1600x2000-767.avif 767w, /harbor-700-0-1600x2000-1536.avif 1536w" sizes="100vw">
      <img alt="Boats" width="1536" height="1920" loading="lazy" src="/harbor-700-0-1600x2000-1536.jpg" srcset="/harbor-700-0-1600x2000-383.jpg 383w, /harbor-700-0-1600x2000-767.jpg 767w, /harbor-700-0-1600x2000-1536.jpg 1536w" sizes="100vw">
    </picture>
    """

  expect dimensions(found.files[..4]) == [(1499, 999), (3000, 2000)].repeat(2)
  expect dimensions(found.files[4..]) == [(383, 479), (767, 959), (1536, 1920)].repeat(2)
  expect found.ranges.map(range => (range.screens, range.region)) == [
    (Screens { min: 768 }, Region { left: 0, top: 0, width: 3000, height: 2000 }),
    (Screens { max: 767.99 }, Region { left: 700, top: 0, width: 1600, height: 2000 }),
  ]
}

test "one ratio needs no media, and follows the focus" {
  layout = [Container(:fixed(100))]
  wide = picture(Image { ..harbor, crops: Crops(:ratio(16, 9)) }, layout)
  expect shows(wide, 0, 156, 3000, 1688) and dimensions(wide.files) == [(100, 56), (200, 113)]
  expect not wide.markup.contains("media")

  square = Image { ..harbor, crops: Crops(:ratio(1, 1)) }
  (x, y, left) = each((1200, 300, Offset(200)), (2900, 300, 1000), (3000, 2000, 1000))
  expect shows(picture(Image { ..square, focus: Point { x, y } }, layout), left, 0, 2000, 2000)
  expect shows(picture(Image { ..square, width: 3001 }, layout), 500, 0, 2000, 2000)
  expect picture(
    Image { ..square, focus: Point { x: each(3001, -1), y: 0 } },
    layout,
  ) fails :focus_outside_source(_)
}

test "a rectangle's files are no wider than it is, and it has to be inside the source" {
  layout = [Container(:fixed(300))]
  exact = Rectangle { left: 100, top: 50, width: 500, height: 400 }
  files = picture(Image { ..harbor, crops: Crops(:rectangle(exact)) }, layout).files
  expect files.map(file => file.path)
    == ["harbor-100-50-500x400-300.jpg", "harbor-100-50-500x400-500.jpg"]
  expect dimensions(files) == [(300, 240), (500, 400)]

  at_edge = Crops(:rectangle(Rectangle { ..exact, left: 2500, top: 0 }))
  expect shows(picture(Image { ..harbor, crops: at_edge }, layout), 2500, 0, 500, 400)

  outside = Rectangle { ..exact, left: 2501, top: 0 }
  crops = each(Crops(:rectangle(outside)), Crops(:whole).from(5000, :rectangle(outside)))
  expect picture(Image { ..harbor, crops }, layout) fails :rectangle_outside_source(refused)
    and refused == outside
}

test "each crop range has its own sizes and widths" {
  found = picture(Image { ..harbor, crops: Crops(:ratio(1, 1)).from(800, :ratio(16, 9)) }, cards)
  [_, source, img] = start_tags(found.markup) else panic("there are two elements")
  expect source.get("media") == "(min-width: 800px)" and source.get("height") == "513"
  expect source.get("sizes")
    == "(min-width: 1200px) 362.67px, (min-width: 1000px) calc(33.3333vw - 37.33px), calc(50vw - 44px)"
  expect read_srcset(value_of(source, "srcset")).map(one => one.width) == [364, 456, 729, 912]
  expect img.get("sizes")
    == "(min-width: 768px) calc(50vw - 44px), (min-width: 600px) calc(50vw - 28px), calc(100vw - 32px)"
  expect dimensions(found.files[4..])
    == [295, 370, 463, 580, 726, 908, 1136].map(side => (side, side))
  expect found.sizes == Sizes(cards)
}

test "crops that change nothing give the same picture as none" {
  all = Rectangle { left: 0, top: 0, width: 3000, height: 2000 }
  crops = Crops(each(Crop.whole, :rectangle(all))).from(600, :ratio(3, 2)).from(5000, :ratio(1, 1))
  expect picture(Image { ..harbor, crops }, cards) == picture(harbor, cards)
}

test "a crop that comes back shares its files" {
  crops = Crops(:ratio(1, 1)).from(1000, :ratio(1, 1)).from(600, :whole)
  found = picture(Image { ..harbor, crops }, [Container(:fixed(100))])
  expect start_tags(found.markup)[1..].map(tag => {
    "{tag.name} {tag.get("media") else "-"} {value_of(tag, "width")} x {value_of(tag, "height")}"
  })
    == [
      "source (min-width: 1000px) 200 x 200",
      "source (min-width: 600px) 200 x 133",
      "img - 200 x 200",
    ]

  expect found.files.map(file => file.path) == [
    "harbor-500-0-2000x2000-100.jpg",
    "harbor-500-0-2000x2000-200.jpg",
    "harbor-100.jpg",
    "harbor-200.jpg",
  ]
}

test "a crop for screens that hide the image is left out" {
  crops = Crops(:ratio(1, 1)).from(900, :ratio(2, 1))
  found = picture(Image { ..harbor, crops }, [Container(:fixed(0)).from(900, :fixed(200))])
  [_, img] = start_tags(found.markup) else panic("there's one element")
  expect img.name == "img" and img.get("sizes") == "(min-width: 900px) 200px, 0px"
  expect shows(found, 0, 250, 3000, 1500)
  expect dimensions(found.files) == [(1, 1), (200, 100), (400, 200)]
}

test "a source that's too tall for its format can be cropped to fit" {
  tall = Image { ..harbor, width: 1000, height: 40_000, formats: [:webp] }
  layout = [Container(:fixed(500))]
  expect picture(tall, layout) fails :too_large_for(:webp)

  found = picture(Image { ..tall, crops: Crops(:ratio(1, 1)) }, layout)
  expect shows(found, 0, 19_500, 1000, 1000)
    and dimensions(found.files) == [(500, 500), (1000, 1000)]
}

fn with_step(step: WidthStep) -> Options { Options { ladder: Ladder { step } } }

fn file_widths(found: Picture) -> List<Side> { found.files.map(file => file.width) }

test "a step rounds the cards' files, and leaves their sizes" {
  found = picture(harbor, cards, with_step(50))
  expect file_widths(found) == [300, 350, 400, 450, 550, 650, 800, 950, 1150]
  expect Ladder { step: 50 }.widths(Sizes(cards), 3000) == file_widths(found)

  img = start_tags(found.markup)[1]
  expect img.get("src") == "/harbor-1150.jpg"
  expect img.get("width") == "1150" and img.get("height") == "767"
  expect value_of(img, "sizes") == value_of(start_tags(picture(harbor, cards).markup)[1], "sizes")
}

test "with a step, an article shares files with the cards" {
  article = picture(harbor, [Container(:max_width(760)), Container(:padding(20))], with_step(50))
  expect file_widths(article) == [350, 400, 450, 550, 650, 800, 1000, 1200, 1450]
  expect article.files[..6] == picture(harbor, cards, with_step(50)).files[1..7]
}

test "with a step, two thumbnails have the same files and their own sizes" {
  width = each(360, 380)
  found = picture(harbor, [Container(:fixed(Px(width)))], with_step(100))
  expect found.files.map(file => file.path) == ["harbor-400.jpg", "harbor-800.jpg"]
  expect dimensions(found.files) == [(400, 267), (800, 533)]
  expect value_of(start_tags(found.markup)[1], "sizes") == "{width}px"
}

test "each crop range of a hero rounds its own files" {
  hero = Image { ..harbor, crops: Crops(:ratio(4, 5)).from(768, :whole) }
  found = picture(hero, [], Options { ladder: Ladder { spare_percent: 100, step: 100 } })
  expect found.markup == """
    <picture>
      <source media="(min-width: 768px)" type="image/jpeg" srcset="/harbor-1500.jpg 1500w, /harbor-3000.jpg 3000w" sizes="100vw" width="3000" height="2000">
      <img alt="Boats" width="1600" height="2000" loading="lazy" src="/harbor-700-0-1600x2000-1600.jpg" srcset="/harbor-700-0-1600x2000-400.jpg 400w, /harbor-700-0-1600x2000-800.jpg 800w, /harbor-700-0-1600x2000-1600.jpg 1600w" sizes="100vw">
    </picture>
    """

  expect dimensions(found.files[2..]) == [(400, 500), (800, 1000), (1600, 2000)]
  expect found.files[2..].all(file => numbers_of(file.region) == (700, 0, 1600, 2000))
}

test "a step of 1 is the same as none" {
  found = picture(harbor, cards, with_step(1))
  expect file_widths(found) == [295, 370, 463, 580, 726, 908, 1136]
  expect found == picture(harbor, cards)
}

test "rounding stops at a region's width, though the source is wider" {
  crops = Crops(:rectangle(Rectangle { left: 100, top: 50, width: 570, height: 400 }))
  found = picture(Image { ..harbor, crops }, [Container(:fixed(280))], with_step(100))
  expect dimensions(found.files) == [(300, 211), (570, 400)]
}

test "a need that would be rounded past its format's limit stays as it is" {
  mural = Image { ..harbor, width: 20_000, formats: [:webp] }
  layout = [Container(:fixed(8175))]
  expect file_widths(picture(mural, layout)) == [8175, 16_350]
  expect file_widths(picture(mural, layout, with_step(100))) == [8200, 16_350]
}

test "an infographic is rounded only as far as all of its formats allow" {
  infographic = Image { ..harbor, width: 1000, height: 20_000, formats: [:webp, :jpeg] }
  layout = [Container(:fixed(405))]
  expect dimensions(picture(infographic, layout, with_step(50)).files)
    == [(450, 9000), (810, 16_200)].repeat(2)
  expect file_widths(picture(Image { ..infographic, formats: [:jpeg] }, layout, with_step(50)))
    == [450, 850]
  expect Ladder { step: 50 }.widths(Sizes(layout), 1000) == [450, 850]

  options = with_step(each(1, 50))
  expect picture(infographic, [Container(:fixed(410))], options) fails :too_large_for(:webp)
}

test "a panorama that just fits WebP isn't rounded in any format" {
  panorama = Image { ..harbor, width: 20_000, height: 100, formats: [:webp, :jpeg] }
  options = Options { ladder: Ladder { densities: [1], step: 100 } }
  expect dimensions(picture(panorama, [Container(:fixed(16_350))], options).files)
    == [(16_350, 82)].repeat(2)
}

const section: Container = Container(:fixed(0)).from(1000, :fill)

test "a hero for wide screens offers phones a file of one pixel" {
  found = picture(harbor, [section], Options { loading: each(Loading.all) })
  expect file_widths(found) == [1, 1227, 1535, 1919, 2399, 3000]
  expect found.files[0].path == "harbor-1.jpg" and found.files[0].height == 1
  expect Ladder {}.widths(Sizes([section]), 3000) == file_widths(found)
  expect file_widths(picture(harbor, [section], with_step(100)))
    == [1, 1100, 1300, 1600, 2000, 2400, 3000]

  img = start_tags(found.markup)[1]
  expect img.get("sizes") == "(min-width: 1000px) 100vw, 0px"
  expect img.get("src") == "/harbor-3000.jpg"
}

test "only the crop range with hidden screens offers a file for them" {
  image = Image { ..harbor, crops: Crops(:ratio(1, 1)).from(600, :whole) }
  found = picture(image, [Container(:fixed(300)).from(1000, :fixed(0))])
  [_, source, img] = start_tags(found.markup) else panic("there are two elements")
  expect source.get("sizes") == "(min-width: 1000px) 0px, 300px"
  expect source.get("srcset") == "/harbor-1.jpg 1w, /harbor-300.jpg 300w, /harbor-600.jpg 600w"
  expect img.get("srcset")
    == "/harbor-500-0-2000x2000-300.jpg 300w, /harbor-500-0-2000x2000-600.jpg 600w"
}

test "hiding a section hides the columns in it" {
  found = picture(harbor, [section, Container(columns(12, gap: 24, span: 8))])
  expect found.sizes.text() == "(min-width: 1000px) calc(66.6667vw - 8px), 0px"
  expect file_widths(found) == [1, 784, 981, 1227, 1535, 1919, 2399, 3000]
}

test "an avatar is hidden with its section, but overflows one that's only squeezed" {
  avatar: Container = Container(:fixed(48))
  hidden = picture(harbor, [section, avatar])
  expect hidden.sizes.text() == "(min-width: 1000px) 48px, 0px"
    and file_widths(hidden) == [1, 48, 96]
  expect picture(harbor, [Container(:fixed(0)), avatar]) fails :never_visible

  squeezed = picture(harbor, [Container(each(Rule.padding(200), :max_width(0))), avatar])
  expect squeezed.sizes.text() == "48px" and file_widths(squeezed) == [48, 96]
}

fn paths_of(image: Image) -> List<Text> {
  picture(image, [Container(:fixed(250))]).files.map(file => file.path)
}

test "a name that looks like a crop doesn't take that crop's files" {
  crops = Crops(:rectangle(Rectangle { left: 0, top: 0, width: 500, height: 400 }))
  expect paths_of(Image { ..harbor, crops })[0] == "harbor-0-0-500x400-250.jpg"

  file = picture(Image { ..harbor, name: "harbor-0-0-500x400" }, [Container(:fixed(250))]).files[0]
  expect file.path == "harbor-0-0-500x400-0-0-3000x2000-250.jpg"
  expect file.width == 250 and file.height == 167
  expect paths_of(Image { ..harbor, name: "shot-2024-01-15-1920x1080" })[0]
    == "shot-2024-01-15-1920x1080-0-0-3000x2000-250.jpg"
  expect paths_of(Image { ..harbor, name: "harbor-500x400" })[0] == "harbor-500x400-250.jpg"
}

// A path starts with its image's name, so these are all the names that could ask for it.
test "no image that's named after the start of another's path asks for that path" (photo: Photo) {
  image = Image { ..image_of(photo, [:jpeg]), name: each("p", "p-1-2-3x4") }
  file = picture(image, [Container(:fixed(250))]).files[0]
  for size in 1..=file.path.size {
    rival = Image { ..image, name: file.path[..size], crops: Crops(:whole) }
    expect rival.name == image.name or rival.files([file.width])[0].path != file.path
  }
}

test "a refused name is told what a name has to be" {
  name = each("./harbor", "a//b", "../harbor", "9:30")
  expect picture(Image { ..harbor, name }, []) fails problem
    and problem.text()
      == `the image's name has to be a relative path with no drive, backslash or NUL, and no part that's empty, "." or ".."`
}

// Returns the supported screens at and just below each breakpoint, and the two ends.
fn edges_of(breakpoints: [Px], screens: Screens) -> List<Px> {
  below = breakpoints.filter(screen => screen > 0).map(screen => Px(screen - 0.01))
  (below + breakpoints + [screens.min, screens.max]).filter(screen => screens.has(screen))
}

// The next test reads the markup at every breakpoint, which is slow if there are hundreds.
type ShortPage = List<Block> where it.size <= 6 and it.all(block => block.queries.size <= 6)

test "whichever format a browser reads, it gets a sharp file of the crop that was asked for" (
  page: ShortPage,
  photo: Photo,
  narrowest: Extent,
  extra_screen: Extent,
) {
  set_time_limit(120s)
  formats = each(List<Format>(), [:avif]) + [Format.webp, each(Format.gif, :webp)]
  screens = Screens { min: each(0, narrowest) }
  breakpoints = page.flat_map(one => one.queries.map(query => Px(query.0)))
    + photo.queries.map(query => Px(query.0))
  probes = edges_of(breakpoints + [Px(extra_screen)], screens)
  found = picture(image_of(photo, formats), layout_of(page), Options {
    screens,
  }) catch :never_visible {
    expect probes.all(screen => laid_out_width(page, screen) < 0.01)
    return
  }

  elements = start_tags(found.markup)[1..]
  var reached = Set<Int>()
  for screen in probes {
    shown = laid_out_width(page, screen)
    for format in formats {
      at = taken_element(elements, F64(screen), format.media_type)
      reached.add(at)
      (_, declared) = read_sizes(value_of(elements[at], "sizes"), F64(screen))
      expect (declared - shown).abs() < 1.0

      for density in [1.0, 2.0] {
        srcset = value_of(elements[at], "srcset")
        width = taken_width(srcset, declared, density)
        address = read_srcset(srcset).first_where(one => one.width == width)?.url
        file =
          found.files.first_where(one => address == "/{one.path}") else panic("it isn't listed")
        expect file.format == format and file.width == width
        expect shown < 0.01 or numbers_of(file.region) == asked_region(photo, screen)
        expect_suitable_file(srcset, declared, density, file.region.width, spare_percent: 25)
      }
    }
  }

  expect reached.size == elements.size
}

test "the crop ranges are the model's, and each is like a picture of its own" (
  page: List<Block>,
  photo: Photo,
  narrowest: Extent,
) {
  options = Options { ..with_step(each(1, 50)), screens: Screens { min: each(0, narrowest) } }
  image = image_of(photo, [:avif, :png])
  expected = modeled_ranges(page, photo, options.screens)
  found = picture(image, layout_of(page), options) catch :never_visible {
    expect expected.is_empty()
    return
  }

  expect found.ranges.map(range => (range.screens.min, numbers_of(range.region)))
    == expected.reversed()
  elements = start_tags(found.markup)[1..]
  for at, range in found.ranges {
    source = Image {
      ..ann,
      width: range.region.width,
      height: range.region.height,
      formats: image.formats,
    }

    alone = picture(source, layout_of(page), Options { ..options, screens: range.screens })
    offered = elements[2 * at..2 * at + 2].flat_map(tag => read_srcset(value_of(tag, "srcset")))
    files = offered.filter_map(one => found.files.first_where(file => one.url == "/{file.path}"))
    expect range.sizes == alone.sizes and dimensions(files) == dimensions(alone.files)
  }

  var addresses = List<Text>()
  for tag in elements {
    for candidate in read_srcset(value_of(tag, "srcset")) { addresses.push_unique(candidate.url) }
  }

  expect found.files.map(file => "/{file.path}") == addresses
}

test "the step changes no sizes, media or region" (
  page: List<Block>,
  photo: Photo,
  step: WidthStep,
) {
  image = image_of(photo, [:avif, :png])
  options = with_step(each(step, 50))
  plain = picture(image, layout_of(page)) catch :never_visible {
    expect picture(image, layout_of(page), options) fails :never_visible
    return
  }

  found = picture(image, layout_of(page), options)
  expect found.sizes == plain.sizes and found.ranges == plain.ranges
  expect start_tags(found.markup).map(tag => (tag.name, tag.get("media"), tag.get("sizes")))
    == start_tags(plain.markup).map(tag => (tag.name, tag.get("media"), tag.get("sizes")))
}

type Nudge = Int where -200 <= it <= 200
type Tallness = Int where 1 <= it <= 3000

// The image is shown about as wide as one of its formats allows, where rounding could tip it over.
test "near a format's limit, the step changes no refusal, and rounds wherever the file would fit" (
  limiting: Format,
  other: Format,
  percent_tall: Tallness,
  nudges: [Nudge; 2],
  any_step: WidthStep,
) {
  step = each(any_step, 50)
  edge = limiting.max_side * 100 / max(100, percent_tall)
  (need, width) = (min(edge + nudges[0], 1_000_000), edge + 200 + nudges[1])
  height = width * percent_tall / 100
  formats: List<Format> = if limiting.is_universal and other.is_universal {
    [limiting]
  } else {
    [other, limiting]
  }

  crops = Crops(:rectangle(Rectangle { left: 7, top: 0, width, height }))
  image = Image { ..harbor, width: width + 7, height: 2 * height, formats, crops }
  layout = [Container(:fixed(Px(need)))]
  ladder = Ladder { densities: [1], step }
  plain = picture(image, layout, Options { ladder: Ladder { ..ladder, step: 1 } }) catch problem {
    expect picture(image, layout, Options { ladder }) fails same and same == problem
    return
  }

  // This asks for files of a source that's the size of the region.
  rounded = ladder.widths(Sizes(layout), width)
  expected = Image { ..harbor, width, height, formats }.files(rounded) catch _ { plain.files }
  expect dimensions(picture(image, layout, Options { ladder }).files) == dimensions(expected)
}

test "no focus or rectangle panics, or gives a region outside the source" (
  crops: Crops,
  focus: Point?,
  width: Side,
  height: Side,
) {
  image = Image { ..harbor, width, height, formats: [:png], crops, focus }
  found = picture(image, cards) catch problem {
    expect problem is :focus_outside_source(_) | :rectangle_outside_source(_) | :too_large_for(:png)
    return
  }

  for file in found.files {
    expect file.region.left + file.region.width <= width and file.width <= file.region.width
    expect file.region.top + file.region.height <= height and file.height <= file.region.height
  }
}

test "a format's limit stops the rounding in one crop range only" {
  crops = Crops(:ratio(1, 1)).from(600, :whole)
  infographic = Image { ..harbor, width: 1000, height: 20_000, formats: [:webp], crops }
  found = picture(infographic, [Container(:fixed(405))], with_step(50))
  [_, source, img] = start_tags(found.markup) else panic("there are two elements")
  expect source.get("srcset") == "/harbor-450.webp 450w, /harbor-810.webp 810w"
  expect img.get("srcset")
    == "/harbor-0-9500-1000x1000-450.webp 450w, /harbor-0-9500-1000x1000-850.webp 850w"
  expect dimensions(found.files) == [(450, 9000), (810, 16_200), (450, 450), (850, 850)]
  expect found.files[2..].all(file => numbers_of(file.region) == (0, 9500, 1000, 1000))
}

test "a hidden section, crops and a step work together" {
  crops = Crops(:ratio(1, 1)).from(1000, :ratio(2, 1)).from(1400, :whole)
  found = picture(Image { ..harbor, crops }, [section, Container(:fixed(360))], with_step(100))
  [_, source, img] = start_tags(found.markup) else panic("there are two elements")
  expect source.get("media") == "(min-width: 1400px)" and source.get("sizes") == "360px"
  expect source.get("srcset") == "/harbor-400.jpg 400w, /harbor-800.jpg 800w"
  expect img.get("sizes") == "(min-width: 1000px) 360px, 0px"
  expect read_srcset(value_of(img, "srcset")).map(one => one.url)
    == [1, 400, 800].map(width => "/harbor-0-250-3000x1500-{width}.jpg")
  expect found.files[2..].all(file => numbers_of(file.region) == (0, 250, 3000, 1500))
}

test "an image with several problems is refused for the first of them" {
  hidden = [Container(:fixed(0))]
  faulty = Image { ..harbor, name: "./harbor", formats: [] }
  focus = Point { x: -1, y: 0 }
  expect picture(Image { ..faulty, focus }, hidden) fails :focus_outside_source(_)

  outside = Crops(:rectangle(Rectangle { left: 2501, top: 0, width: 500, height: 400 }))
  expect picture(Image { ..faulty, crops: outside, focus }, hidden) fails :focus_outside_source(_)
  expect picture(Image { ..faulty, crops: outside }, hidden) fails :rectangle_outside_source(_)

  crops = each(Crops(:whole), Crops(:whole).from(600, :ratio(1, 1)))
  expect picture(Image { ..faulty, crops }, hidden) fails :never_visible
  expect picture(Image { ..faulty, crops }, []) fails :bad_name
  expect picture(Image { ..faulty, crops, name: "harbor" }, []) fails :no_formats
  expect picture(
    Image { ..harbor, height: 200_000, formats: [:jpeg, :png] },
    [],
  ) fails :hidden_format(:png)
}

test "a coarse step leaves some of the cards' files as they are" {
  expect file_widths(picture(harbor, cards, with_step(200)))
    == [319, 400, 479, 600, 639, 800, 1000, 1200]
}

test "an image that's squeezed to nothing gets many tiny files" {
  widths = file_widths(picture(harbor, [Container(:beside(400))]))
  expect widths.size == 31 and widths[..8] == [1, 2, 3, 4, 6, 8, 11, 15] and widths.last() == 3000
}

test "a long name is accepted, though its paths are over 255 bytes" {
  name = "a".repeat(240)
  image = Image { ..harbor, name, formats: [:webp], crops: Crops(:ratio(4, 5)) }
  paths = picture(image, [Container(:fixed(48))]).files.map(file => file.path)
  expect paths == ["{name}-700-0-1600x2000-48.webp", "{name}-700-0-1600x2000-96.webp"]
  expect paths.all(path => path.size == 264)
}

test "a name may have a folder that looks like another image's file" {
  expect paths_of(Image { ..harbor, name: "harbor-250.jpg/x" })
    == ["harbor-250.jpg/x-250.jpg", "harbor-250.jpg/x-500.jpg"]
}

test "files at the caller's own widths are of the whole source, whatever the crop" {
  region = Region { left: 0, top: 0, width: 3000, height: 2000 }
  expect Image { ..harbor, crops: Crops(:ratio(1, 1)) }.files([400])
    == [File { path: "harbor-400.jpg", format: :jpeg, width: 400, height: 267, region }]
}
