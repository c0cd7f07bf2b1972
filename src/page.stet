// A page of A4, with the title above and the imprint below.
import markup
import vectors { vec2 }
import ./art { at, label, number }
import ./puzzle { Recipe }
import ./wording

const page_width = 848.0
const page_height = page_width * 297.0 / 210.0
const margin = 44.0
const header_height = 118.0
const footer_height = 56.0

// Returns an SVG file. The body has a box of this width and height, and is shrunk if it must be, so
// that it always prints on one page. The margins aren't, since a printer can't reach the edges.
pub fn svg(subtitle: Str, recipe: Recipe, width: F64, height: F64, body: Html) -> Text {
  across = (page_width - 2.0 * margin) / width
  down = (page_height - header_height - footer_height) / height
  scale = min(1.0, min(across, down))
  middle = page_width / 2.0
  parts = [
    at(vec2(middle, 66.0), label(wording.title, 36.0)),
    at(vec2(middle, 94.0), ruled(subtitle)),
    at(vec2(middle - scale * width / 2.0, header_height), body, scale),
    at(vec2(middle, page_height - 30.0), label(wording.imprint(recipe), 12.0, fill: "#777")),
  ]

  file: Html = """
    <svg xmlns="http://www.w3.org/2000/svg" width="210mm" height="297mm" viewBox="0 0 {number(page_width)} {number(page_height)}" font-family="Georgia, 'Times New Roman', serif">
    <title>{wording.title}: {subtitle}</title>
    <rect width="100%" height="100%" fill="#fff"/>
    {Html.join(parts)}</svg>

    """
  file.xml()
}

fn ruled(words: Str) -> Html {
  """
    <path d="M-240-5h150m180 0h150" stroke="#a9853f"/><g font-style="italic">{label(words, 17.0, fill: "#806226")}</g>
    """
}
