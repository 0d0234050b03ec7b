// The `sizes` that a layout gives.

import /responsive { Container, Options, Screens, Sizes, columns, picture }
import /src/browser { start_tags, value_of }
import ./samples { ann, cards }

test "a grid of cards" {
  expect picture(ann, cards).sizes.text().split_text(", ").list() == [
    "(min-width: 1200px) 362.67px",
    "(min-width: 1000px) calc(33.3333vw - 37.33px)",
    "(min-width: 768px) calc(50vw - 44px)",
    "(min-width: 600px) calc(50vw - 28px)",
    "calc(100vw - 32px)",
  ]
}

test "content that spans columns covers them and the gaps between them" {
  expect Sizes([Container(:fixed(1176)), Container(columns(12, gap: 24, span: 8))]).text()
    == "776px"
  expect Sizes([Container(columns(100, span: 40))]).text() == "40vw"
  expect Sizes([Container(:beside(24)), Container(columns(3, span: 2))]).text()
    == "calc(66.6667vw - 16px)"
}

test "columns are one wide with no gap, unless the caller says otherwise" {
  expect Sizes([Container(columns(4))]).text() == "25vw"
}

test "breakpoints beyond the usual screens reach the markup" {
  layout = [Container(:fixed(100)).from(300, :fixed(200)).from(5000, :fixed(400))]
  markup = picture(ann, layout, Options { screens: Screens { min: 200, max: 6000 } }).markup
  for tag in start_tags(markup)[1..] {
    expect value_of(tag, "sizes") == "(min-width: 5000px) 400px, (min-width: 300px) 200px, 100px"
  }
}
