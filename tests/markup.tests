// The elements and attributes of the markup, and the defaults.

import /responsive { Container, Format, Image, Ladder, Loading, Options, Screens, Sizes, picture }
import /src/browser { read_srcset, start_tags, value_of }
import ./samples { ann }

test "an avatar's markup" {
  avatar = picture(ann, [Container(:fixed(48))], Options { base_url: "/img", class: "round" })
  expect avatar.markup == """
    <picture>
      <source type="image/avif" srcset="/img/team/ann-48.avif 48w, /img/team/ann-96.avif 96w" sizes="48px">
      <img alt="Ann" class="round" width="96" height="64" loading="lazy" src="/img/team/ann-96.jpg" srcset="/img/team/ann-48.jpg 48w, /img/team/ann-96.jpg 96w" sizes="48px">
    </picture>
    """
}

test "one format needs no source element" {
  markup = picture(Image { ..ann, formats: [each(Format.all)] }, []).markup
  expect start_tags(markup).map(tag => tag.name) == ["picture", "img"]
}

test "the img loads as the caller asked" {
  loading = each(Loading.all)
  img = start_tags(picture(ann, [], Options { loading }).markup)[2]
  expect img.get("loading") == if loading == :lazy { "lazy" } else { none }
  expect img.get("fetchpriority") == if loading == :priority { "high" } else { none }
}

test "what a caller leaves out is as README.md says" {
  screens = Screens { min: 320, max: 3840 }
  ladder = Ladder { densities: [1, 2], spare_percent: 25, step: 1 }
  expect Options {} == Options { base_url: "/", screens, ladder, loading: :lazy, class: "" }
  expect Screens {} == screens and Ladder {} == ladder
  expect Sizes([]) == Sizes([], screens)

  // The source is wide enough that it doesn't cut the ladder short.
  poster = Image { ..ann, width: 9000 }
  expect picture(poster, []) == picture(poster, [], Options {})
}

test "the markup offers exactly the files, whatever the text" (word: Text, alt: Text, class: Text) {
  image = Image { ..ann, name: "photo{word}s", alt, formats: [:png, :webp, :avif] }
  found = picture(image, [], Options { class }) catch :bad_name {
    expect ["\0", `\`, "//", "/./", "/../"].any(part => word.contains(part))
    return
  }

  elements = start_tags(found.markup)
  expect elements.map(tag => tag.name) == ["picture", "source", "source", "img"]
  expect elements[1..3].map(tag => value_of(tag, "type")) == ["image/avif", "image/webp"]

  // HTML has no way to hold a NUL.
  expect elements[3].get("alt") == alt.replace("\0", "\u{fffd}")
  expect (elements[3].get("class") else "") == class.replace("\0", "\u{fffd}")

  offered = elements[1..].flat_map(tag => read_srcset(value_of(tag, "srcset")))
  expect offered.size == found.files.size
  for at, file in found.files {
    expect offered[at].url.percent_decode() == "/{file.path}" and offered[at].width == file.width
  }
}
