# Notes

## Open questions
- **Which screen widths are supported?** The spec doesn't say. The caller chooses, and the default is 320 to 3840 CSS pixels.
- **Does "picture markup" include a different crop at each breakpoint?** It's taken not to. Every file shows the whole source, and the `<source>` elements differ only in format.
- **Should a name have to be one that Windows can store?** It's taken not to, so "10:30", "a?b" and "nul.x" are accepted. There, a colon names a hidden stream of another file, `?` is refused, and `nul.` or `con.` at the start of a file's name can mean a device. Refusing them would also refuse names that work elsewhere.
- **Should `base_url` be refused if it has a `?` or a `#`?** It's taken as given, and the path is added at its end. That suits `https://cdn.test/resize?src=`, but with `/img?v=2` or `/img#a` no address leads to its file.
- **Should a file's area have a limit?** Only its sides do. By default libavif reads no more than 16,384 × 16,384 pixels in all, which takes an AVIF over 8,192 pixels wide.

## Rules that must always hold
1. On every screen that I support, the width that the markup declares is within a pixel of the width that my layout gives the image.
2. No file that I'm asked to produce is wider or taller than my source.
3. Every condition in the markup gets its turn: an earlier one never hides a later one completely.
4. On every screen that I support, at each density that I list, the file that a browser takes is sharp, as far as my source allows, and not much larger than it needs.
5. The markup offers exactly the files that I'm asked to produce.
6. Nothing in a name or a description can break the markup, or put a file outside my folder.

## Other rules
- A container's breakpoints can be added in any order. The widest that a screen reaches applies, and of two at the same width, the later.
- As in a CSS grid, padding and gaps squeeze content down to 0, but the gaps inside a span keep their width.
- A screen's width includes any scrollbar, as `100vw` and media queries do. A layout can allow for one with `:beside`.
- Outside the supported screens, the nearest range's formula carries on, and breakpoints are ignored.
- A density that isn't listed takes whichever file suits it best. By default a 48px image has files of 48 and 96, so it's blurred at a density of 3.
- Neighboring ranges with the same width share one condition.
- A browser is taken to choose the narrowest file that's at least the declared width times its density, or else the widest. So a need is rounded up to a whole pixel: `333.33px` gets files of 334 and 667.
- Formats are offered as AVIF, then WebP, then JPEG, PNG or GIF, whatever order they're given in. The last goes in the `<img>`, whose `src`, `width` and `height` are its widest file's.
- A file's path is `NAME-WIDTH.EXTENSION`. Its height is rounded to the nearest row, and is at least 1.
- A name is refused if it has a drive, a backslash, a NUL, or a part that's empty, `.` or `..`. As on Windows, any one character and a colon at its start are a drive, so "9:30" is refused.
- A name is a path, and is percent-encoded in the markup. `base_url` is already an address, so only its spaces, control characters and non-ASCII characters are encoded. It may name any host.
