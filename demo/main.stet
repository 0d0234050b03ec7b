// Prints the markup for a photo in a grid of cards, and then the files to produce for it.

import responsive { Container, Image, Options, columns }

fn main() {
  // The boxes around the photo, outermost first.
  layout = [
    Container(:max_width(1200)),
    Container(:padding(16)).from(768, :padding(32)),
    Container(:fill).from(600, columns(2, gap: 24)).from(1000, columns(3, gap: 24)),
  ]

  harbor = Image {
    name: "harbor",
    width: 3000,
    height: 2000,
    alt: "Boats at dawn",
    formats: [:avif, :jpeg],
  }

  picture = responsive.picture(harbor, layout, Options { base_url: "/img" })
  Console.print(picture.markup)
  for file in picture.files { Console.print("{file.path}: {file.width} x {file.height}") }
}
