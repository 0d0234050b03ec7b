# responsive

This Stet package writes the responsive HTML for an image, from a description of the page layout around it.

A browser chooses an image's file before it has laid out the page. So the markup has to tell it how wide the image will be on each screen, and has to offer files of suitable widths. Those numbers are hard to work out by hand, and go stale when the layout changes.

You describe the columns, gaps, maximum widths and breakpoints, and call `picture`. It returns a `<picture>` element with its `srcset` and `sizes` worked out, and the list of resized files that you need to produce. It doesn't resize anything itself, and it needs no permissions.

## An example
This program is demo/main.stet.

```stet
// Prints the markup for a photo in a grid of cards, and then the files to produce for it.

import responsive { Container, Image, Options, columns }

fn main() {
  // The boxes around the photo, outermost first.
  layout = [
    Container(:max_width(1200)),
    Container(:padding(16)).from(768, :padding(32)),
    Container(:fill).from(600, columns(2, gap: 24)).from(1000, columns(3, gap: 24)),
  ]

  harbor = Image {
    name: "harbor",
    width: 3000,
    height: 2000,
    alt: "Boats at dawn",
    formats: [:avif, :jpeg],
  }

  picture = responsive.picture(harbor, layout, Options { base_url: "/img" })
  Console.print(picture.markup)
  for file in picture.files { Console.print("{file.path}: {file.width} x {file.height}") }
}
```

Run it from the top folder of this package:

    stet run demo/main.stet

It prints the markup, and then each file to produce:

```
<picture>
  <source type="image/avif" srcset="/img/harbor-295.avif 295w, /img/harbor-370.avif 370w, /img/harbor-463.avif 463w, /img/harbor-580.avif 580w, /img/harbor-726.avif 726w, /img/harbor-908.avif 908w, /img/harbor-1136.avif 1136w" sizes="(min-width: 1200px) 362.67px, (min-width: 1000px) calc(33.3333vw - 37.33px), (min-width: 768px) calc(50vw - 44px), (min-width: 600px) calc(50vw - 28px), calc(100vw - 32px)">
  <img alt="Boats at dawn" width="1136" height="757" loading="lazy" src="/img/harbor-1136.jpg" srcset="/img/harbor-295.jpg 295w, /img/harbor-370.jpg 370w, /img/harbor-463.jpg 463w, /img/harbor-580.jpg 580w, /img/harbor-726.jpg 726w, /img/harbor-908.jpg 908w, /img/harbor-1136.jpg 1136w" sizes="(min-width: 1200px) 362.67px, (min-width: 1000px) calc(33.3333vw - 37.33px), (min-width: 768px) calc(50vw - 44px), (min-width: 600px) calc(50vw - 28px), calc(100vw - 32px)">
</picture>
harbor-295.avif: 295 x 197
harbor-370.avif: 370 x 247
harbor-463.avif: 463 x 309
harbor-580.avif: 580 x 387
harbor-726.avif: 726 x 484
harbor-908.avif: 908 x 605
harbor-1136.avif: 1136 x 757
harbor-295.jpg: 295 x 197
harbor-370.jpg: 370 x 247
harbor-463.jpg: 463 x 309
harbor-580.jpg: 580 x 387
harbor-726.jpg: 726 x 484
harbor-908.jpg: 908 x 605
harbor-1136.jpg: 1136 x 757
```

To use the package in a project of your own, run this there, and write `import acme/responsive` where the example has `import responsive`:

    stet add path/to/responsive acme/responsive

Your CSS still does the layout, and should give the image `width: 100%; height: auto`. The markup is a Text with every value escaped, which `markup.any_html` turns into an `Html`.

## Writing tags of your own
If you write the tags yourself, as for an image CDN, you can ask for one piece at a time.
- `Sizes(layout).text()` returns the `sizes` attribute.
- `Ladder {}.widths(Sizes(layout), 3000)` returns the widths to offer of a source that's 3000 pixels wide.
- `harbor.files([400, 800])`, which is `Image.files`, returns a file in each of the image's formats at each width that you give. These are always of the whole source, since it ignores the image's crops and focus. It refuses a name, the formats or a file's size as `picture` does, and a width greater than the source's panics.

## Describing a layout
The first container is inside the screen, each of the others is inside the one before, and the image fills the last. A container has one rule, and `.from(768, rule)` replaces that on screens of 768 pixels and up.

| Rule | The content is |
|-|-|
| `:fill` | as wide as the space around it |
| `:padding(16)` | 16 pixels narrower on each side |
| `:beside(300)` | what's left beside 300 pixels, such as a sidebar and its gap |
| `:max_width(1200)`, `:min_width(200)` | no wider, or no narrower, than that |
| `:fixed(48)` | 48 pixels wide. `:fixed(0)`, in any container, hides the image |
| `columns(12, gap: 24, span: 8)` | 8 of 12 equal columns, and the gaps between them |

Wherever a container is fixed at 0, the image's width is 0, whatever lies inside that container. One that's only squeezed to 0, as by padding or a maximum width, lets its content overflow.

A browser may fetch a file even where the image is hidden. So a screen whose declared width is 0 counts as needing one pixel, whatever the `loading`, and is offered a file for that. An image that no screen shows is refused, and has no widths.

For 40%, write `columns(100, span: 40)`. For the first track of `2fr 1fr` with a gap of 24, nest `columns(3, span: 2)` inside `:beside(24)`.

A length is a `Px`: from 0 to 1,000,000 CSS pixels, with up to two decimals. `Px(n)` converts an Int. A grid's gaps have to add up to no more than that, and its span can't exceed its count. Breaking these limits is a caller's bug, and panics.

## Cropping
An image has one crop, which may change at breakpoints as a container's rule does. This hero is 4:5 on phones, and whole from 768 pixels:

```stet
import acme/responsive { Crops, Image, Ladder, Options, Point }

fn main() {
  hero = Image {
    name: "harbor",
    width: 3000,
    height: 2000,
    alt: "Boats at dawn",
    formats: [:jpeg],
    crops: Crops(:ratio(4, 5)).from(768, :whole),
    focus: Point { x: 1200, y: 300 },
  }

  picture = responsive.picture(hero, [], Options { ladder: Ladder { spare_percent: 100 } })
  Console.print(picture.markup)
  for file in picture.files {
    region = file.region
    Console.print("{file.path}: cut {region.width} x {region.height} at ({region.left}, {region.top})")
  }
}
```

It prints this, which is shortened here:

```
<picture>
  <source media="(min-width: 768px)" type="image/jpeg" srcset="/harbor-1499.jpg 1499w, /harbor-3000.jpg 3000w" sizes="100vw" width="3000" height="2000">
  <img alt="Boats at dawn" width="1536" height="1920" loading="lazy" src="/harbor-400-0-1600x2000-1536.jpg" srcset="…" sizes="100vw">
</picture>
harbor-1499.jpg: cut 3000 x 2000 at (0, 0)
…
harbor-400-0-1600x2000-1536.jpg: cut 1600 x 2000 at (400, 0)
```

To produce a file, cut its `region` out of the source, and scale that to its `width` and `height`.

A file's path is `NAME-WIDTH.EXTENSION` if its region is the whole source, and otherwise `NAME-LEFT-TOP-WxH-WIDTH.EXTENSION`. But if a name ends in `-N-N-NxN`, where each N is one or more digits from 0 to 9, its paths always give the region, so that they can't be those of another image's crop. An uncropped `shot-2024-01-15-1920x1080` has files such as `shot-2024-01-15-1920x1080-0-0-3000x2000-250.jpg`.

| Crop | Its region is |
|-|-|
| `:whole` | the whole source, which is the default |
| `:ratio(16, 9)` | the largest of that shape, as near to centered on the `focus` as the source allows |
| `:rectangle(Rectangle { left: 100, top: 50, width: 500, height: 400 })` | exactly that, whatever the focus |

These are in the source's pixels, from its top left. The default focus is the center. A focus or a rectangle can hold any numbers, so you can pass an editor's on as they are, and `picture` fails if they aren't inside the source. A ratio's numbers are from 1 to 10,000, and others panic, so check one from outside with `RatioTerm.of(n)`.

The screens that show one region are a *crop range*. `picture.ranges` has each crop range's `screens`, `region` and `sizes`, widest first. A crop gets no crop range or files if no supported screen shows the image with it. `picture.sizes` covers all of the supported screens, whatever the crops.

## Sharing files between layouts
Each layout gets the widths that suit it best, so two layouts of one photo seldom have a file in common. Give them the same `step`, and widths are rounded up to its multiples:

```stet
options = Options { ladder: Ladder { step: 50 } }
```

| Layout | With no step | With a step of 50 |
|-|-|-|
| The cards above | 295, 370, 463, 580, 726, 908, 1136 | 300, 350, 400, 450, 550, 650, 800, 950, 1150 |
| `:max_width(760)`, then `:padding(20)` | 299, 375, 469, 587, 735, 920, 1151, 1440 | 350, 400, 450, 550, 650, 800, 1000, 1200, 1450 |

Together those need 12 files in place of 15. The cost is that one layout alone may get a few more files, as the cards get nine in place of seven. The less there is to spare, the more it may get.

The widest need is rounded up first, then the widest need that the rounded file is too wide for, and so on. Each crop range does that for its own files, and so does `Ladder.widths`. A file's height and path follow from its rounded width. The step never changes a `sizes`, a crop range's screens or a region, and never decides whether an image is refused.

Three kinds of file aren't a multiple:
- Rounding stops at the region's width. With a step of 50, a source of 1130 pixels gives a need of 1110 a file of 1130.
- A need stays as it is if rounding would leave more than `spare_percent` to spare. With a step of 100, a 48px avatar has files of 48 and 100.
- A need stays as it is, in every format, if its rounded file would be too large for any of the image's formats. With a step of 50, a 1000 × 20,000 infographic that's fixed at 405 has files of 450 and 810 if it's offered in WebP. `Ladder.widths` involves no format, so it gives 450 and 850.

A step is from 1 to 10,000, and others panic, so check one from outside with `WidthStep.of(n)`.

## Options
| Field | Default | |
|-|-|-|
| `base_url` | `"/"` | The address of the folder that the files' paths start from |
| `screens` | `Screens { min: 320, max: 3840 }` | The screen widths to support |
| `ladder` | `Ladder { densities: [1, 2], spare_percent: 25, step: 1 }` | The pixel densities to be sharp at, how much wider than needed a file may be, and the step that widths are rounded up to. More to spare means fewer files |
| `loading` | `:lazy` | Or `:eager`, or `:priority` for a page's main image |
| `class` | `""` | The `<img>`'s class |

`picture` fails with a `Problem` if:
- the focus or a rectangle isn't inside the source, or a rectangle is empty
- the name has a drive (one character and a colon, at its start), a backslash, a NUL, or a part that's empty, `.` or `..`. So even `./harbor` is refused
- there's no format, or more than one of `:jpeg`, `:png` and `:gif`
- a file would be too large for its format
- no supported screen shows the image

A file's side can be up to 32,768 pixels in AVIF, 16,383 in WebP, 65,500 in JPEG, 1,000,000 in PNG and 65,535 in GIF, which is what their usual libraries will write and read back. That applies to a file as it's cropped.

## Limits
- **Screens.** Only those in `screens` are supported, which by default is 320 to 3840 CSS pixels. Breakpoints outside them are ignored, so any other screen gets the crop and formula of the nearest supported one, and may get a file of the wrong size.
- **Names.** A name that Windows can't store, such as `10:30`, `a?b` or `nul.x`, is accepted. Names that differ only in case still clash on a disk that ignores case. There, so does `harbor-0-0-500X400` with that crop of `harbor`.
- **Long names.** A long name can give a file name of over 255 bytes, which many disks refuse. A region in the path makes it longer.
- **Folders.** An image named `harbor-250.jpg/x` needs a folder where `harbor` may have a file.
- **Tiny files.** A layout that squeezes the image to nothing gets many tiny files. With `:beside(400)` alone, a source of 3000 pixels gets 31 widths, which start 1, 2, 3, 4, 6 and 8.
- **The base address.** It's used as given, even if it has a `?` or a `#`, and the path goes at its end, after a `/` if it lacks one. So `/resize?src=` gives `/resize?src=/harbor-295.jpg`, but with `/img?v=2` no address leads to its file.
- **Area.** Only a file's sides are limited. By default libavif reads no more than 16,384 × 16,384 pixels in all.

## What's proved
`stet prove` checks these promises for every layout, image and set of options. They hold whenever a call returns, on every supported screen.

1. **The declared width is right.** It's within a pixel of the width that your layout gives the image.
2. **A browser gets a good file.** At each density that you list, the file is sharp, as far as its region allows, and has no more to spare than you allow.
3. **No file is larger than its source.** Every region lies inside the source, and no file is wider or taller than its region.
4. **Every condition gets its turn.** In a `sizes` or a `media`, an earlier condition never hides a later one completely.
5. **Your text can't do harm.** No name or description can break the markup, and no path has a part that leads out of your folder.

Promises 1, 2 and 4 are proved of the numbers in `Sizes` and `Screens`. Writing those numbers as CSS is only tested. Promise 2 supposes that a browser takes the narrowest file that's at least the declared width times its density, or else the widest.

### In more detail
Screens and widths:
- The promises cover each screen width to a hundredth of a pixel.
- The declared width is exactly 0 wherever a container is fixed at 0.
- What a file has to spare is measured from the fewest whole pixels that would be sharp, and a screen whose declared width is 0 needs one pixel.
- `columns`, `Container`, `Crops` and `from` keep all that they're given.

Crops:
- Each screen is in exactly one crop range, and that's the one that a browser picks by `media`.
- Neighboring crop ranges have different regions. With no crops there's just one, of the whole source.
- Wherever the image is at least a pixel wide, a browser finds a file in every format, and each shows the crop that you asked for there.
- Checking a focus or a rectangle never panics.

Files and paths:
- A crop range has the same widths in every format, and `picture.files` lists each of those files once.
- A file has its region's shape, to the nearest row. It has at least one row, and is no larger than its format allows.
- No two files of a picture have the same path, and two images with different names never ask for the same one.
- No path has a drive, a backslash, a NUL, or a part that's empty, `.` or `..`. This is about the path's text. It says nothing of links inside your folder, or of names that Windows treats specially, such as `nul.x` or one with a later colon.
- `Image.files` returns files of the whole source, at just the widths that you give.

The step:
- Each file's width is a multiple of the step, apart from the three kinds under "Sharing files between layouts".
- The step never decides whether an image is refused, and changes no `sizes`, `media`, screens or region.

Markup:
- It offers exactly the files in `picture.files`, each with its width, and with its path added to `base_url`.
- Every element has its crop range's `sizes`. In all but the narrowest crop range, it also has the `media`, and its widest file's width and height.
- Within a crop range, no element comes after one of the same format, or after one whose format every browser reads.
- The one `<img>` is last, and has your `alt`, `class` and `loading`.
- No text of yours can add a tag or an attribute, or leave one open, as std's model of a browser reads the markup.
- No address has whitespace, or a comma at either end, to upset a `srcset`. The part that comes from a file's path decodes back to that path.

Refusals:
- An image is refused if its focus, a rectangle, its name, its formats or the size of a file that a screen needs breaks the rules under "Options".
- If it's at least a pixel wide on some screen, it's refused for no other reason.

To read the promises as code, start with proved.stet, and then the claims on `picture`, in responsive.stet, which include the whole rule for refusals. The layout's exact width is defined by `described_width`, in src/layout.stet, and a crop's region by `Crop.picks`, in src/crop.stet. The proofs assume the claims of std and big.

## What's only tested
`stet test --scripts` checks the rest, on examples and on generated input.
- **The CSS text of `sizes` and `media`.** The tests read it back as a browser would, and compare it with the proved numbers and with a separate model of layout and crops.
- **Which widths are offered, and how many.** The tests check that they're the needs rounded up from the widest down. With a step of 1, they check that nothing is rounded and that no shorter list would do.
- **The table of formats.** It gives each one's extension, media type and longest side, and which ones every browser reads. test/real_codecs.py tries each longest side on a real codec, where libgd is installed.
- **Hidden screens.** The tests check which crop range they join, and the crop on a screen where the image is under a pixel wide.
- **Some refusals.** The tests check that an image that no screen shows is refused, that a rectangle is checked even when another crop replaces it on every screen, and which problem a refused image gets.
- **Some facts about paths.** The tests check that an address leads from a page to its file under `base_url`, and that a name that doesn't end in `-N-N-NxN` has no region in the paths of its whole source.
- **The rest.** The tests check the defaults, the order of `picture.files` when there's more than one crop range, and that a call with valid input ends without a panic.

Nothing has been tried in a real browser, which is free to choose a file in another way.

## What's checked at run time
The limits on a length, a grid, `Screens`, `Ladder`, a ratio and an image's sides are checked as you build those values, and breaking one panics. So are a few internal ranges, which only a bug here could break.
