// The reasons for refusing an image, and their messages.

import ./crop { Point, Rectangle }
import ./image { Format }

// Why an image can't be offered.
pub type Problem =
  | bad_name
  | no_formats
  | hidden_format(Format)
  | too_large_for(Format)
  | never_visible
  | focus_outside_source(Point)
  | rectangle_outside_source(Rectangle)

pub Problem is Shown {
  fn text(self) -> Text {
    match self {
      :bad_name => {
        "the image's name has to be a relative path with no drive, backslash or NUL, "
          + `and no part that's empty, "." or ".."`
      }
      :no_formats => "the image needs at least one format"
      :hidden_format(format) => "no browser would choose {format}: offer one of jpeg, png and gif"
      :too_large_for(format) => "a side of a {format} file can't exceed {format.max_side} pixels"
      :never_visible => "the layout leaves the image no width on any supported screen"
      :focus_outside_source(Point { x, y }) => "the focus ({x}, {y}) isn't inside the source"
      :rectangle_outside_source(Rectangle { left, top, width, height }) => {
        "the rectangle ({left}, {top}, {width}, {height}) is empty or isn't inside the source"
      }
    }
  }
}
