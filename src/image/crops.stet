// Checks an image's crops and focus against its source, and finds the region for a screen.

part of image

// Refuses a focus or a rectangle that isn't inside the source, even if no screen uses it.
internal fn Image.check_crops(self) fails Problem {
  claim never panics
  claim succeeds == @has_usable_crops()
  claim never fails :never_visible

  if @focus is some(point) and not point.is_inside(@width, @height) {
    fail :focus_outside_source(point)
  }

  for crop in @crops.rules() {
    if crop is :rectangle(exact) and not exact.is_inside(@width, @height) {
      fail :rectangle_outside_source(exact)
    }
  }
}

// Returns the region that the caller asked for on this screen.
internal fn Image.region_at(self, screen: Px) -> Region {
  proved require @has_usable_crops()
  claim result.is_inside(@width, @height) and @asks_for(result, screen)

  @crops.rule_at(screen).region(@width, @height, @focus)
}

pub spec fn Image.has_usable_crops(self) -> Bool {
  (if @focus is some(point) { 0 <= point.x <= @width and 0 <= point.y <= @height })
    and every crop in @crops.rules() {
      if crop is :rectangle(exact) { exact.is_inside(@width, @height) }
    }
}

// Whether `region` is the one that the crop on this screen picks.
pub spec fn Image.asks_for(self, region: Region, screen: Px) -> Bool {
  @crops.rule_at(screen).picks(region, @width, @height, @focus)
}
