# Reviews

## 2027-01-08, at 742d3fb: no bug found

### What was tried
All of it went through a separate program that imports the package. Nothing was tried in a real browser.
- **40,000 random pictures, against an exact model written for this review.** They mixed every rule, tied and fractional breakpoints, hidden ranges, crops, sources from 1 to 20,000 pixels, densities, steps from 1 to 10,000, and text with quotes, commas and line breaks. The markup was read back with an HTML parser. The declared width, the crop and the file taken agreed at each breakpoint and just before it, and so did each ladder, height and path. A step never changed a `sizes`, a `media` or a region.
- **The ticket's seven cases,** which give the ticket's widths. A step of -1, 0 or 10,001 panics, whether it's given at first or assigned later.
- **Odd names and base addresses,** such as `%2e%2e/x`, `é:x`, a name with a line break, and a base of `,a`.
- **Large input.** A million files took about a second, with printing. 3,500 breakpoints, 3,500 crops, 1,000 nested grids and a 2 MB description each took under a quarter of a second. The largest source, density and percent to spare didn't overflow.

### For the owner to decide
These are gaps that README.md or NOTES.md names. Each was seen, and each could hurt a user.
1. **A step can get an image refused that's fine without one** (open in NOTES.md). A 1000 × 20,000 infographic in WebP and JPEG, fixed at 405, gets widths of 405 and 810. With a step of 50 it gets no picture at all, since 850 × 17,000 is too tall for WebP. The message is "a side of a webp file can't exceed 16383 pixels", which doesn't mention the step. The ticket asks for multiples "wherever you can", which could mean leaving that file at 810.
2. **A coarse step gives unround files, some very close to a round one** (open in NOTES.md). With a step of 200, README.md's cards get 319, 400, 479, 600, 639, 800, 1000 and 1200. With 500, only two of their eight widths are multiples.
3. **"A few more files" can be a third more.** Take `:max_width(2140)` and then `:padding(16)`, with a source of 8000 and 10 percent to spare. It has 28 widths with no step, and 37 with a step of 100. At the default 25 percent, the most seen was 4 more.
4. **Two images can ask for the same path.** "harbor" cropped to (0, 0, 500, 400), and an uncropped image named "harbor-0-0-500x400", both fixed at 250, ask for `harbor-0-0-500x400-250.jpg`. One would overwrite the other, which matters if users choose the names.
5. **A harmless name is refused with a message that doesn't fit it.** `./harbor` and `a//b` get "the image's name has to be a relative path that stays inside its folder", though both are.

These were seen too, and the owner has already accepted them:
- A `base_url` of `/img?v=2` gives `/img?v=2/harbor-96.jpg`, which leads to no file.
- The names `nul.x`, `10:30` and `a?b` are accepted, though Windows can't store them.
- An AVIF of 20,000 × 20,000 is asked for, though by default libavif won't read one.
- A breakpoint at 4000 is ignored with the default screens, which end at 3840.

## 2027-01-08, at 94497c1: no bug found

### What was tried
This looked where the review above didn't, from programs that got the package by `stet add`. There was no browser to try, so what a browser takes is worked out by the rule in NOTES.md.
- **README.md as a user follows it.** Both examples, `markup.any_html`, `Px(n)`, the two `.of` checks and asking for just the sizes or widths work as it says. `stet release` passes on the first example.
- **20,000 random pictures, half of them at the limits:** lengths and screens up to 1,000,000, grids of up to 2^52 columns, and densities from 0.001 to 1,000,000. None panicked.
  - Native, JavaScript and Wasm builds gave the same markup, files and refusals.
  - With a step of 1, so did the code from before there were steps (7d1f6ff).
  - Reordering breakpoints, reordering and repeating densities and formats, and adding a `:fill` container changed nothing.
  - The declared width was within half a pixel of an exact model around every breakpoint, even on screens between two hundredths, such as 767.995, which the proofs leave out.
- **Real files and a real server.** libgd cut, scaled, wrote and read back 170 listed files, in all five formats and down to 1 × 1. For 19 odd names, such as `100%`, `a#b?c` and `é/日本 語`, every `srcset` address fetched its own file.
- **Two large inputs at once.** 1,000 nested grids with a breakpoint each, 3,000 crops with every other one hidden, and 1,000 breakpoints at 31 densities with nothing to spare each took under a second.

### For the owner to decide
The five gaps above are still open. These are new, and none breaks a rule as README.md and NOTES.md give it. The source is 3000 × 2000.
1. **A layout that squeezes the image to nothing gets files down to one pixel wide.** `:padding(16)` and then `columns(12, gap: 32)` gets 24 widths, and half of them are 1, 2, 3, 4, 6, 8, 11, 14, 18, 23, 29 and 37. That's 72 files in three formats. `:beside(320)` alone gets 31 widths. With a step of 100 it gets 35, which include both 100 and 101. There's no way to ask for a narrowest file.
2. **A screen that hides the image is still offered a large file.** `Container(:fixed(0)).from(1000, :fill)` declares `0px` on phones, where the narrowest file on offer is 1227 wide. With `:priority` or `:eager`, a phone can be expected to download that and never show it. README.md's promise about waste leaves out these screens, but doesn't warn of this.
3. **Hiding an outer container doesn't hide the image, and nothing says so at the call.** Put `columns(12, gap: 24, span: 8)` inside that same container, and phones are told `168px`, and files of 168 and 336 are asked for. README.md says to hide only the last container, but in CSS it's usual to hide a whole section.
4. **Rounding the declared width can cost a whole file size.** Needs follow the declared width, and not the layout's.
   - `:fixed(1000)` and then `columns(3, span: 2)` is exactly 2000 pixels at a density of 3. It's declared as `666.67px`, so with a step of 100 its file is 2100.
   - `columns(3, span: 2)` alone is 400 pixels on a screen of 600, and there's a file of 400. It's declared as `66.6667vw`, so at a density of 1 the file taken is 501, just over 25 percent to spare.
5. **A long name can give a path that can't be written.** A name of 240 letters, fixed at 48, works with no crop. With a 4:5 crop its WebP file's name is 264 bytes, and Linux allows 255. README.md's limits don't mention length.
