// The files' paths and addresses.

import url
import /responsive { Container, Crops, File, Format, Image, Options, Rectangle, Region, picture }
import /src/browser { read_srcset, start_tags, value_of }
import /src/model { Photo, image_of }
import ./samples { ann, harbor }

fn paths_of(image: Image) -> List<Text> {
  picture(image, [Container(:fixed(250))]).files.map(file => file.path)
}

test "a name that looks like a crop doesn't take that crop's files" {
  crops = Crops(:rectangle(Rectangle { left: 0, top: 0, width: 500, height: 400 }))
  expect paths_of(Image { ..harbor, crops })[0] == "harbor-0-0-500x400-250.jpg"

  file = picture(Image { ..harbor, name: "harbor-0-0-500x400" }, [Container(:fixed(250))]).files[0]
  expect file.path == "harbor-0-0-500x400-0-0-3000x2000-250.jpg"
  expect file.width == 250 and file.height == 167
  expect paths_of(Image { ..harbor, name: "shot-2024-01-15-1920x1080" })[0]
    == "shot-2024-01-15-1920x1080-0-0-3000x2000-250.jpg"
  expect paths_of(Image { ..harbor, name: "harbor-500x400" })[0] == "harbor-500x400-250.jpg"
}

// A path starts with its image's name, so these are all the names that could ask for it.
test "no image that's named after the start of another's path asks for that path" (photo: Photo) {
  image = Image { ..image_of(photo, [:jpeg]), name: each("p", "p-1-2-3x4") }
  file = picture(image, [Container(:fixed(250))]).files[0]
  for size in 1..=file.path.size {
    rival = Image { ..image, name: file.path[..size], crops: Crops(:whole) }
    expect rival.name == image.name or rival.files([file.width])[0].path != file.path
  }
}

test "a name may have a folder that looks like another image's file" {
  expect paths_of(Image { ..harbor, name: "harbor-250.jpg/x" })
    == ["harbor-250.jpg/x-250.jpg", "harbor-250.jpg/x-500.jpg"]
}

test "a long name is accepted, though its paths are over 255 bytes" {
  name = "a".repeat(240)
  image = Image { ..harbor, name, formats: [:webp], crops: Crops(:ratio(4, 5)) }
  paths = picture(image, [Container(:fixed(48))]).files.map(file => file.path)
  expect paths == ["{name}-700-0-1600x2000-48.webp", "{name}-700-0-1600x2000-96.webp"]
  expect paths.all(path => path.size == 264)
}

test "files at the caller's own widths are of the whole source, whatever the crop" {
  region = Region { left: 0, top: 0, width: 3000, height: 2000 }
  expect Image { ..harbor, crops: Crops(:ratio(1, 1)) }.files([400])
    == [File { path: "harbor-400.jpg", format: :jpeg, width: 400, height: 267, region }]
}

test "every address leads from the page to its file" {
  (base_url, folder) = each(
    ("/img", "https://site.test/img/"),
    ("", "https://site.test/blog/"),
    (",my photos/", "https://site.test/blog/,my%20photos/"),
    ("https://cdn.test/q_80,f&g", "https://cdn.test/q_80,f&g/"),
  )

  name = each("team/ann", "data:a, b?c#d", "%2e%2e/é")
  formats = each(List<Format>(), [:avif, :webp]) + [each(Format.all)]
  found = picture(Image { ..ann, name, formats }, [Container(:fixed(48))], Options { base_url })
  elements = start_tags(found.markup)[1..]
  addresses = elements.flat_map(tag => read_srcset(value_of(tag, "srcset"))).map(one => one.url)
  expect addresses.size == found.files.size
  expect elements[elements.size - 1].get("src") == addresses[addresses.size - 1]

  for at, file in found.files {
    fetched = url.resolve("https://site.test/blog/post", addresses[at]) else panic("it's no URL")
    expect not fetched.has('?') and not fetched.has('#')
    expect fetched.strip_prefix(folder)?.percent_decode() == file.path
  }
}
