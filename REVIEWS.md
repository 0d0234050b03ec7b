# Reviews

## 2027-01-08, at 742d3fb: no bug found

### What was tried
All of it went through a separate program that imports the package. Nothing was tried in a real browser.
- **40,000 random pictures, against an exact model written for this review.** They mixed every rule, tied and fractional breakpoints, hidden ranges, crops, sources from 1 to 20,000 pixels, densities, steps from 1 to 10,000, and text with quotes, commas and line breaks. The markup was read back with an HTML parser. The declared width, the crop and the file taken agreed at each breakpoint and just before it, and so did each ladder, height and path. A step never changed a `sizes`, a `media` or a region.
- **The ticket's seven cases,** which give the ticket's widths. A step of -1, 0 or 10,001 panics, whether it's given at first or assigned later.
- **Odd names and base addresses,** such as `%2e%2e/x`, `é:x`, a name with a line break, and a base of `,a`.
- **Large input.** A million files took about a second, with printing. 3,500 breakpoints, 3,500 crops, 1,000 nested grids and a 2 MB description each took under a quarter of a second. The largest source, density and percent to spare didn't overflow.

### For the owner to decide
These are gaps that README.md or NOTES.md names. Each was seen, and each could hurt a user.
1. **A step can get an image refused that's fine without one** (open in NOTES.md). A 1000 × 20,000 infographic in WebP and JPEG, fixed at 405, gets widths of 405 and 810. With a step of 50 it gets no picture at all, since 850 × 17,000 is too tall for WebP. The message is "a side of a webp file can't exceed 16383 pixels", which doesn't mention the step. The ticket asks for multiples "wherever you can", which could mean leaving that file at 810.
2. **A coarse step gives unround files, some very close to a round one** (open in NOTES.md). With a step of 200, README.md's cards get 319, 400, 479, 600, 639, 800, 1000 and 1200. With 500, only two of their eight widths are multiples.
3. **"A few more files" can be a third more.** Take `:max_width(2140)` and then `:padding(16)`, with a source of 8000 and 10 percent to spare. It has 28 widths with no step, and 37 with a step of 100. At the default 25 percent, the most seen was 4 more.
4. **Two images can ask for the same path.** "harbor" cropped to (0, 0, 500, 400), and an uncropped image named "harbor-0-0-500x400", both fixed at 250, ask for `harbor-0-0-500x400-250.jpg`. One would overwrite the other, which matters if users choose the names.
5. **A harmless name is refused with a message that doesn't fit it.** `./harbor` and `a//b` get "the image's name has to be a relative path that stays inside its folder", though both are.

These were seen too, and the owner has already accepted them:
- A `base_url` of `/img?v=2` gives `/img?v=2/harbor-96.jpg`, which leads to no file.
- The names `nul.x`, `10:30` and `a?b` are accepted, though Windows can't store them.
- An AVIF of 20,000 × 20,000 is asked for, though by default libavif won't read one.
- A breakpoint at 4000 is ignored with the default screens, which end at 3840.
