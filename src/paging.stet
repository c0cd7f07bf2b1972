// Decides where one page ends and the next begins.

// The things on one page, from `start` up to but not including `end`.
pub data Span { start: Size, end: Size }

// Shares the things out among pages. `fits` says whether some things fit on one page together, and
// each has to fit by itself.
pub fn fill<T>(things: [T], fits: fn([T]) -> Bool) -> List<Span> {
  // Each page starts where the one before ended, so every thing is on just one, and in order.
  claim result.size > 0 and result[0].start == 0 and result[result.size - 1].end == things.size
  claim every at in 1..result.size { result[at].start == result[at - 1].end }

  // No page is blank or too full, and a page ends only when the next thing won't fit on it.
  claim every page in result {
    page.start < page.end <= things.size
      and fits(things[page.start..page.end])
      and (page.end == things.size or not fits(things[page.start..page.end + 1]))
  }

  require things.size > 0

  var pages = List<Span>(), start: Size = 0
  while start < things.size {
    var end = start
    while end < things.size and fits(things[start..end + 1]) { end += 1 }
    if end == start { panic("each thing fits on a page by itself") }
    pages.push(Span { start, end })
    start = end
  }

  pages
}
