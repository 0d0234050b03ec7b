# Notes

## Open questions
- **Which screen widths are supported?** The spec doesn't say. The caller chooses, and the default is 320 to 3840 CSS pixels.
- **Does "picture markup" include a different crop at each breakpoint?** It's taken not to. Every file shows the whole source, and the `<source>` elements differ only in format.

## Rules that must always hold
1. On every screen that I support, the width that the markup declares is within a pixel of the width that my layout gives the image.
2. No file that I'm asked to produce is wider or taller than my source.
3. Every condition in the markup gets its turn: an earlier one never hides a later one completely.
4. Every screen that I support has a file that's sharp, as far as my source allows, and not much larger than it needs.
5. The markup offers exactly the files that I'm asked to produce.
6. Nothing in a name or a description can break the markup, or put a file outside my folder.
