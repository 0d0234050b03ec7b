# Notes

## Open questions
- **Should a name that ends in `-N-N-NXN`, with a capital X, always give its region too?** It keeps its paths, as any other name does. So on a disk that ignores case, an uncropped "harbor-0-0-500X400" clashes with that crop of "harbor", though the two names differ in more than case.

## Rules that must always hold
1. On every screen that I support, the width that the markup declares is within a pixel of the width that my layout gives the image, whichever element a browser takes.
2. Every region lies inside my source, and no file that I'm asked to produce is wider or taller than its region.
3. Every condition in the markup, in a `sizes` or a `media`, gets its turn: an earlier one never hides a later one completely.
4. On every screen that I support, even one that hides the image, at each density that I list, the file that a browser takes is sharp, as far as its region allows, and has no more to spare than I allow.
5. The markup offers exactly the files that I'm asked to produce.
6. Nothing in a name or a description can break the markup, or put a file outside my folder.
7. On every screen that I support and that shows the image, whichever of my formats a browser reads, it takes a file of the crop that I asked for there.
8. With no step, or a step of 1, I get the same markup and files as before there were steps, except that any container can hide the image, a hidden screen is offered a file, and a name that ends like a region has its region in its paths.
9. The step never changes a `sizes` attribute, a range's screens or a region.
10. Two images with different names never ask for the same path.
11. The step never decides whether an image is refused.

## Other rules
- A container's breakpoints, and a crop's, can be added in any order. The widest that a screen reaches applies, and of two at the same width, the later.
- As in a CSS grid, padding and gaps squeeze content down to 0, but the gaps inside a span keep their width.
- A screen's width includes any scrollbar, as `100vw` and media queries do. A layout can allow for one with `:beside`.
- Outside the supported screens, the nearest range's formula and crop carry on, and breakpoints are ignored.
- A density that isn't listed takes whichever file suits it best. By default a 48px image has files of 48 and 96, so it's blurred at a density of 3.
- Neighboring ranges with the same width share one condition.
- A browser is taken to choose the narrowest file that's at least the declared width times its density, or else the widest. So a need is rounded up to a whole pixel: `333.33px` gets files of 334 and 667.
- Widths are chosen from the widest down. The widest need is rounded up to a multiple of the step, as far as rules 2 and 4 and the image's formats allow. Next comes the widest need that the rounded file is too wide for, and so on.
- A step outside 1 to 10,000 is a caller's bug, and panics.
- Formats are offered as AVIF, then WebP, then JPEG, PNG or GIF, whatever order they're given in. The narrowest range's last goes in the `<img>`, whose `src`, `width` and `height` are its widest file's.
- A ratio's region is the largest of its shape: one side is the source's, and the other is rounded to the nearest pixel, halves up, and is at least 1. It's centered on the focus, with its left and top rounded down, and then moved just enough to lie inside the source.
- A focus or a rectangle that isn't inside the source is refused, even if no screen uses it, and before any other problem. So is a rectangle with no width or height.
- A crop that no supported screen reaches is left out. So is a range that never shows the image, whose screens join the nearest narrower range that does, or else the nearest wider. Then neighbors with the same region are one.
- A range shows the image if its own `sizes` is above 0 on one of its screens. A width under a pixel may be declared as 0.
- Each range has its own sizes and file widths, as if its screens were the supported ones and its region were the source.
- The wider ranges come first, widest first. Each has a `<source>` for every format, with a `media`, and the `width` and `height` of its widest file.
- A file's path is `NAME-WIDTH.EXTENSION` if its region is the whole source and its name doesn't end in `-N-N-NxN`, and otherwise `NAME-LEFT-TOP-WxH-WIDTH.EXTENSION`. Its height is rounded to the nearest row, and is at least 1.
- Files are listed once each, in the order that the markup first offers them.
- A name is refused if it has a drive, a backslash, a NUL, or a part that's empty, `.` or `..`. As on Windows, any one character and a colon at its start are a drive, so "9:30" is refused.
- A name is a path, and is percent-encoded in the markup. `base_url` is already an address, so only its spaces, control characters and non-ASCII characters are encoded. It may name any host.
