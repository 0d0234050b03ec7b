# responsive

A Stet package that derives an image's responsive HTML from the page layout around it. You describe the columns, gaps, maximum widths and breakpoints. It returns a `<picture>` element with its `srcset` and `sizes` worked out, and the list of resized files to produce. It doesn't resize anything itself, and needs no permissions.

    stet add path/to/responsive acme/responsive

```stet
import acme/responsive { Container, Image, Options, columns }

fn main() {
  // The boxes around the photo, outermost first.
  layout = [
    Container(:max_width(1200)),
    Container(:padding(16)).from(768, :padding(32)),
    Container(:fill).from(600, columns(2, gap: 24)).from(1000, columns(3, gap: 24)),
  ]

  harbor = Image {
    name: "harbor",
    width: 3000,
    height: 2000,
    alt: "Boats at dawn",
    formats: [:avif, :jpeg],
  }

  picture = responsive.picture(harbor, layout, Options { base_url: "/img" })
  Console.print(picture.markup)
  for file in picture.files { Console.print("{file.path}: {file.width} x {file.height}") }
}
```

That's demo/main.stet. It prints this, shortened here:

```
<picture>
  <source type="image/avif" srcset="/img/harbor-295.avif 295w, …, /img/harbor-1136.avif 1136w" sizes="(min-width: 1200px) 362.67px, (min-width: 1000px) calc(33.3333vw - 37.33px), (min-width: 768px) calc(50vw - 44px), (min-width: 600px) calc(50vw - 28px), calc(100vw - 32px)">
  <img alt="Boats at dawn" width="1136" height="757" loading="lazy" src="/img/harbor-1136.jpg" srcset="…" sizes="…">
</picture>
harbor-295.avif: 295 x 197
…
harbor-1136.jpg: 1136 x 757
```

Your CSS still does the layout, and should give the image `width: 100%; height: auto`.

The markup is a Text with every value escaped, which `markup.any_html` turns into an `Html`. To write tags of your own, as for an image CDN, `Sizes(layout).text()` gives just the `sizes` attribute, and `Ladder {}.widths(Sizes(layout), 3000)` just the widths.

## Describing a layout
The first container is inside the screen, each of the others is inside the one before, and the image fills the last. A container has one rule, and `.from(768, rule)` replaces that on screens of 768 pixels and up.

| Rule | The content is |
|-|-|
| `:fill` | as wide as the space around it |
| `:padding(16)` | 16 pixels narrower on each side |
| `:beside(300)` | what's left beside 300 pixels, such as a sidebar and its gap |
| `:max_width(1200)`, `:min_width(200)` | no wider, or no narrower, than that |
| `:fixed(48)` | 48 pixels wide. Use `:fixed(0)` where the image is hidden |
| `columns(12, gap: 24, span: 8)` | 8 of 12 equal columns, and the gaps between them |

For 40%, write `columns(100, span: 40)`. For the first track of `2fr 1fr` with a gap of 24, nest `columns(3, span: 2)` inside `:beside(24)`.

A length is a `Px`: from 0 to 1,000,000 CSS pixels, with up to two decimals. `Px(n)` converts an Int. A grid's gaps have to add up to no more than that, and its span can't exceed its count. Breaking these limits is a caller's bug, and panics.

## Options
| Field | Default | |
|-|-|-|
| `base_url` | `"/"` | The address of the folder that the files' paths start from |
| `screens` | `Screens { min: 320, max: 3840 }` | The screen widths to support |
| `ladder` | `Ladder { densities: [1, 2], spare_percent: 25 }` | The pixel densities to be sharp at, and how much wider than needed a file may be. More to spare means fewer files |
| `loading` | `:lazy` | Or `:eager`, or `:priority` for a page's main image |
| `class` | `""` | The `<img>`'s class |

`picture` fails with a `Problem` if the name isn't a relative path that stays in its folder, if there's no format or more than one of `:jpeg`, `:png` and `:gif`, if a file would be too large for its format, or if no supported screen shows the image.

## What's proved
These hold for every layout, whenever a call returns:
- The declared width is within a pixel of the layout's exact width, at every supported screen width, in steps of a hundredth of a pixel.
- No width condition is hidden: each is the first to match on some supported screen.
- No file is wider or taller than the source.
- On each supported screen and density, the ladder has a width that's enough, with at most `spare_percent` over. "Enough" is the declared width times the density, rounded up, or the source's width if that's less. Each format gets a file at each width.
- The list of formats has no repeats, and nothing after a format that every browser reads.

## What's only tested
- Writing those results as HTML. The tests parse the markup, and check its widths against a separate model of layout, its addresses against the files, and its escaping. It hasn't been tried in a real browser.
- That no shorter ladder would do, that files keep the source's shape, and which images are refused.
- That valid input never causes a panic. A few internal ranges are checked at run time.
