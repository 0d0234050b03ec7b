import ./crop { Crops }

fn offers_for(crops: Crops, container: Container) -> List<Offer> {
  image = Image { name: "a", width: 600, height: 400, alt: "", formats: [:jpeg], crops }
  offers_of(image, [container], Screens {}, Ladder {})
}

test "a crop range has the sizes of its own screens, and no file wider than its region" {
  offers =
    offers_for(Crops(:ratio(1, 1)).from(800, :whole), Container(:fixed(250)).from(900, :fixed(280)))
  expect offers.map(offer => offer.crop_range.sizes.text())
    == ["(min-width: 900px) 280px, 250px", "250px"]
  expect offers.map(offer => offer.files.map(file => file.width)) == [[280, 560], [250, 400]]
}

test "a file that two offers have is listed where it first comes" {
  crops = Crops(:whole).from(600, :ratio(1, 1)).from(1000, :whole)
  offers = offers_for(crops, Container(:fixed(100)).from(600, :fixed(200)))
  expect offers[2].files.map(file => file.path) == ["a-100.jpg", "a-200.jpg"]
  expect distinct_files(offers).map(file => file.path)
    == ["a-200.jpg", "a-400.jpg", "a-100-0-400x400-200.jpg", "a-100-0-400x400-400.jpg", "a-100.jpg"]
}

test "an image that no screen shows is refused" {
  crops = each(Crops(:whole), Crops(:whole).from(600, :ratio(1, 1)))
  expect offers_for(crops, Container(:fixed(0))) fails :never_visible
}
