// The image that the tests of this module's parts, and of names, start from.
pub const harbor = Image {
  name: "photos/harbor",
  width: 3000,
  height: 2000,
  alt: "",
  formats: [:jpeg],
}
