// Pages of A4, each with the title above and the imprint below.
import markup
import vectors { vec2 }
import ./art { at, label, number }
import ./paging { Span }
import ./puzzle { Recipe }
import ./wording

const page_width = 848.0
const page_height = page_width * 297.0 / 210.0
const margin = 44.0
const header_height = 118.0
const footer_height = 56.0

// All the way from one margin to the other.
pub const column_width = page_width - 2.0 * margin

// The length on a page that prints as one point of type.
pub const units_per_point = page_width / 210.0 * 25.4 / 72.0

// Left to itself, a browser adds margins and chooses the paper, and so shrinks or splits the page.
const page_setup: Html = `<style>@page { size: A4; margin: 0 }</style>`

// A drawing that's never split between pages. It reaches right and down from the origin.
pub data Block { drawing: Html, width: F64, height: F64 }

// How a document's blocks go on its pages. `arrange` puts one page's blocks together, and they may
// be shrunk as far as `least_scale` to fit it.
pub data Layout { arrange: fn([Block]) -> Block, least_scale: F64, imprint_size: F64 = 12.0 }

// Returns an SVG file for each page that the blocks need.
pub fn Layout.svgs(self, subtitle: Str, recipe: Recipe, blocks: [Block]) -> List<Text> {
  spans = @page_spans(blocks)
  List.filled_by(spans.size, index => {
    body = @arrange(blocks[spans[index].start..spans[index].end])
    svg(subtitle, recipe, body, page_number(index + 1, spans.size), @imprint_size)
  })
}

// Returns the scale that `svgs` draws each block at, which is that of its page.
pub fn Layout.scales(self, blocks: [Block]) -> List<F64> {
  @page_spans(blocks).flat_map(span => {
    together = blocks[span.start..span.end]
    List.filled(together.size, scale_to_fit(@arrange(together)))
  })
}

fn Layout.page_spans(self, blocks: [Block]) -> List<Span> {
  paging.fill(blocks, together => scale_to_fit(@arrange(together)) >= @least_scale)
}

// Puts each block below the one before, in one column.
pub fn stacked(blocks: [Block], gap: F64) -> Block {
  var parts = List<Html>(), y = 0.0
  for block in blocks {
    parts.push(at(vec2(0.0, y), block.drawing))
    y += block.height + gap
  }

  Block { drawing: Html.join(parts), width: column_width, height: y - gap }
}

// Only the body is shrunk. The margins aren't, since a printer can't reach the edges.
fn scale_to_fit(body: Block) -> F64 {
  across = column_width / body.width
  down = (page_height - header_height - footer_height) / body.height
  min(1.0, min(across, down))
}

fn page_number(page: Int, page_count: Int) -> Html {
  if page_count == 1 { return "" }
  at(vec2(page_width - margin, 94.0), label("Page {page} of {page_count}", 15.0, "end"))
}

fn svg(subtitle: Str, recipe: Recipe, body: Block, numbering: Html, imprint_size: F64) -> Text {
  scale = scale_to_fit(body)
  middle = page_width / 2.0
  parts = [
    at(vec2(middle, 66.0), label(wording.title, 36.0)),
    at(vec2(middle, 94.0), ruled(subtitle)),
    numbering,
    at(vec2(middle - scale * body.width / 2.0, header_height), body.drawing, scale),
    at(
      vec2(middle, page_height - 30.0),
      label(wording.imprint(recipe), imprint_size, fill: "#777"),
    ),
  ]

  file: Html = """
    <svg xmlns="http://www.w3.org/2000/svg" width="210mm" height="297mm" viewBox="0 0 {number(page_width)} {number(page_height)}" font-family="Georgia, 'Times New Roman', serif">
    <title>{wording.title}: {subtitle}</title>
    {page_setup}
    <rect width="100%" height="100%" fill="#fff"/>
    {Html.join(parts)}</svg>

    """
  file.xml()
}

fn ruled(words: Str) -> Html {
  """
    <path d="M-240-5h150m180 0h150" stroke="#a9853f"/><g font-style="italic">{label(words, 17.0, fill: "#806226")}</g>
    """
}
