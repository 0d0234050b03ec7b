# Notes

## Rules that must always hold
1. On every screen that I support, the width that the markup declares is within a pixel of the width that my layout gives the image, whichever element a browser takes.
2. Every region lies inside my source, and no file that I'm asked to produce is wider or taller than its region.
3. Every condition in the markup, in a `sizes` or a `media`, gets its turn: an earlier one never hides a later one completely.
4. On every screen that I support, even one that hides the image, at each density that I list, the file that a browser takes is sharp, as far as its region allows, and has no more to spare than I allow.
5. The markup offers exactly the files that I'm asked to produce.
6. Nothing in a name or a description can break the markup, or put a file outside my folder.
7. On every screen that I support and that shows the image, whichever of my formats a browser reads, it takes a file of the crop that I asked for there.
8. The step never changes a `sizes` attribute, a crop range's screens or a region, and never decides whether an image is refused.
9. Two images with different names never ask for the same path.

## Other rules
A *crop range* is one of `picture.ranges`: some screens that all show one region of the source.

### Layouts
- A container's breakpoints, and a crop's, can be added in any order. The widest that a screen reaches applies, and of two at the same width, the later.
- As in a CSS grid, padding and gaps squeeze content down to 0, but the gaps inside a span keep their width.
- A screen's width includes any scrollbar, as `100vw` and media queries do. A layout can allow for one with `:beside`.
- In a `sizes` attribute, neighbors with the same width share one condition.

### Crops
- One side of a ratio's region is the source's, and the other is rounded to the nearest pixel, halves up, and is at least 1. Its left and top are rounded down.
- A crop range shows the image if its own `sizes` is above 0 on one of its screens, and a width under a pixel may be declared as 0. The screens of one that doesn't show it join the nearest narrower one that does, or else the nearest wider. Then neighbors with the same region are one.
- Each crop range has its own sizes and file widths, as if its screens were the supported ones and its region were the source.

### Files and markup
- A need is rounded up to a whole pixel, so `333.33px` gets files of 334 and 667.
- A density that isn't listed takes whichever file suits it best. By default a 48px image has files of 48 and 96, so it's blurred at a density of 3.
- The markup offers the crop ranges widest first. Each has an element for every format: AVIF, then WebP, then JPEG, PNG or GIF, whatever order they're given in. The very last is the `<img>`, whose `src`, `width` and `height` are its widest file's. Files are listed in the order that the markup first offers them.
- A name is a path, and is percent-encoded in the markup. `base_url` is already an address, so only its spaces, control characters and non-ASCII characters are encoded. It may name any host.

### Refusals
- A focus or a rectangle is checked even if no screen uses it.
- An image with several problems is refused for the first of these: its focus, a rectangle, never being shown, its name, its formats, and a file's size.
