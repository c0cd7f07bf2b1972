// The solution as pages: its heading and legend, and then the moves.
import markup
import vectors { vec2 }
import ./art { at, label }
import ./explanation
import ./page { Block, Layout, column_width }
import ./puzzle { Recipe }
import ./solution { Move }

const gap = 8.0
const heading_height = 24.0
const line_height = 19.0
const space_width = 8.0
const least_scale = 0.91

// Every word has to print at 9 points. The rest allows for rounding in the file.
const least_size = 9.05 * page.units_per_point
const text_size = least_size / least_scale

const layout = Layout { arrange: page.stacked(_, gap), least_scale, imprint_size: least_size }

// Returns an SVG file for each page.
pub fn svgs(moves: [Move], recipe: Recipe) -> List<Text> {
  blocks = [legend_block(moves)] + moves.map(move_block)
  layout.svgs("The solution", recipe, blocks)
}

fn legend_block(moves: [Move]) -> Block {
  parts = [
    at(vec2(0.0, 15.0), label(explanation.heading(moves), 20.0, "start")),
    at(vec2(0.0, heading_height), lines(explanation.legend)),
  ]

  height = heading_height + F64(explanation.legend.size) * line_height + gap
  Block { drawing: Html.join(parts), width: column_width, height }
}

fn move_block(move: Move) -> Block {
  reasons = explanation.reason_lines(move)
  drawing: Html = """
    <g font-weight="bold">{lines([explanation.move_line(move)])}</g>{at(vec2(0.0, line_height), lines(reasons))}
    """
  Block { drawing, width: column_width, height: F64(1 + reasons.size) * line_height }
}

// SVG drops the spaces at the start of a line, so an indented line is moved to the right instead.
fn lines(texts: [Text]) -> Html {
  Html.join(List.filled_by(texts.size, index => {
    words = texts[index].trim_start()
    indent = F64(texts[index].size - words.size) * space_width
    at(vec2(indent, text_size + F64(index) * line_height), label(words, text_size, "start"))
  }))
}
