// Screens that hide the image, or squeeze it to nothing.

import /responsive {
  Container, Crops, Image, Ladder, Loading, Options, Rule, Sizes, columns, picture,
}
import /src/browser { read_srcset, start_tags, value_of }
import /src/model { numbers_of }
import ./samples { dimensions, file_widths, harbor, section, shows, with_step }

test "a hero for wide screens offers phones a file of one pixel" {
  found = picture(harbor, [section], Options { loading: each(Loading.all) })
  expect file_widths(found) == [1, 1227, 1535, 1919, 2399, 3000]
  expect found.files[0].path == "harbor-1.jpg" and found.files[0].height == 1
  expect Ladder {}.widths(Sizes([section]), 3000) == file_widths(found)
  expect file_widths(picture(harbor, [section], with_step(100)))
    == [1, 1100, 1300, 1600, 2000, 2400, 3000]

  img = start_tags(found.markup)[1]
  expect img.get("sizes") == "(min-width: 1000px) 100vw, 0px"
  expect img.get("src") == "/harbor-3000.jpg"
}

test "hiding a section hides the columns in it" {
  found = picture(harbor, [section, Container(columns(12, gap: 24, span: 8))])
  expect found.sizes.text() == "(min-width: 1000px) calc(66.6667vw - 8px), 0px"
  expect file_widths(found) == [1, 784, 981, 1227, 1535, 1919, 2399, 3000]
}

test "an avatar is hidden with its section, but overflows one that's only squeezed" {
  avatar: Container = Container(:fixed(48))
  hidden = picture(harbor, [section, avatar])
  expect hidden.sizes.text() == "(min-width: 1000px) 48px, 0px"
    and file_widths(hidden) == [1, 48, 96]
  expect picture(harbor, [Container(:fixed(0)), avatar]) fails :never_visible

  squeezed = picture(harbor, [Container(each(Rule.padding(200), :max_width(0))), avatar])
  expect squeezed.sizes.text() == "48px" and file_widths(squeezed) == [48, 96]
}

test "an image that's squeezed to nothing gets many tiny files" {
  widths = file_widths(picture(harbor, [Container(:beside(400))]))
  expect widths.size == 31 and widths[..8] == [1, 2, 3, 4, 6, 8, 11, 15] and widths.last() == 3000
}

test "a crop for screens that hide the image is left out" {
  crops = Crops(:ratio(1, 1)).from(900, :ratio(2, 1))
  found = picture(Image { ..harbor, crops }, [Container(:fixed(0)).from(900, :fixed(200))])
  [_, img] = start_tags(found.markup) else panic("there's one element")
  expect img.name == "img" and img.get("sizes") == "(min-width: 900px) 200px, 0px"
  expect shows(found, 0, 250, 3000, 1500)
  expect dimensions(found.files) == [(1, 1), (200, 100), (400, 200)]
}

test "only the crop range with hidden screens offers a file for them" {
  image = Image { ..harbor, crops: Crops(:ratio(1, 1)).from(600, :whole) }
  found = picture(image, [Container(:fixed(300)).from(1000, :fixed(0))])
  [_, source, img] = start_tags(found.markup) else panic("there are two elements")
  expect source.get("sizes") == "(min-width: 1000px) 0px, 300px"
  expect source.get("srcset") == "/harbor-1.jpg 1w, /harbor-300.jpg 300w, /harbor-600.jpg 600w"
  expect img.get("srcset")
    == "/harbor-500-0-2000x2000-300.jpg 300w, /harbor-500-0-2000x2000-600.jpg 600w"
}

test "a hidden section, crops and a step work together" {
  crops = Crops(:ratio(1, 1)).from(1000, :ratio(2, 1)).from(1400, :whole)
  found = picture(Image { ..harbor, crops }, [section, Container(:fixed(360))], with_step(100))
  [_, source, img] = start_tags(found.markup) else panic("there are two elements")
  expect source.get("media") == "(min-width: 1400px)" and source.get("sizes") == "360px"
  expect source.get("srcset") == "/harbor-400.jpg 400w, /harbor-800.jpg 800w"
  expect img.get("sizes") == "(min-width: 1000px) 360px, 0px"
  expect read_srcset(value_of(img, "srcset")).map(one => one.url)
    == [1, 400, 800].map(width => "/harbor-0-250-3000x1500-{width}.jpg")
  expect found.files[2..].all(file => numbers_of(file.region) == (0, 250, 3000, 1500))
}
