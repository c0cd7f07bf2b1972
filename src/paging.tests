fn pages_of_ten(heights: [Int]) -> Text {
  spans = fill(heights, together => together.sum() <= 10)
  "{spans.map(span => copy heights[span.start..span.end])}"
}

test "a page is filled to its very end" {
  expect pages_of_ten([4, 6]) == "[[4, 6]]"
  expect pages_of_ten([4, 6, 1]) == "[[4, 6], [1]]"
}

test "a small thing doesn't jump ahead to fill a gap" {
  expect pages_of_ten([6, 10, 1, 1]) == "[[6], [10], [1, 1]]"
}
