// One way to draw a diagram. Copy it, and change it to suit your report.

import markup
import venn { Canvas, Circle, Diagram, Label, Region }

const colors: List<Text> = ["#0072b2", "#e69f00", "#009e73", "#d55e00", "#cc79a7", "#56b4e9"]
const font_size = 14.0
const line_height = 1.2

pub fn draw(diagram: Diagram, canvas: Canvas) -> Html {
  var shapes = List<Html>()
  for i, circle in diagram.circles { shapes.push(draw_circle(circle, colors[i % colors.size])) }
  for region in diagram.regions {
    if region.label is some(label) { shapes.push(draw_label(diagram, region, label)) }
  }

  """
    <svg xmlns="http://www.w3.org/2000/svg" width="{canvas.width}" height="{canvas.height}" font-family="sans-serif" text-anchor="middle">{shapes}</svg>
    """
}

fn draw_circle(circle: Circle, color: Str) -> Html {
  (x, y, radius) = (circle.x.to_fixed(2), circle.y.to_fixed(2), circle.radius.to_fixed(2))
  """
    <circle cx="{x}" cy="{y}" r="{radius}" fill="{color}" fill-opacity="0.3" stroke="{color}"/>
    """
}

// Each set is named in the first of its regions that has items and can be seen.
fn names_to_show(diagram: Diagram, region: Region) -> List<Text> {
  region.sets.filter(name => {
    home = diagram.regions.first_where(
      other => other.sets.has(name) and other.wanted > 0 and other.label is not none
    )
    home?.sets == region.sets
  })
}

// Returns a font size at which the lines should fit the room. A letter is about half as wide as the
// font's size.
fn fitting_size(lines: [Text], room: F64) -> F64 {
  letters = lines.map(line => line.char_count()).max() else panic("a label has a line")
  diagonal = (0.5 * F64(letters)).hypot(line_height * F64(lines.size))
  min(font_size, 2.0 * room / diagonal)
}

// Writes the true count, in red if the region isn't true to it.
fn draw_label(diagram: Diagram, region: Region, label: Label) -> Html {
  lines = names_to_show(diagram, region) + [region.wanted.with_commas()]
  size = fitting_size(lines, label.room)
  color = if region.fault is none { "black" } else { "#b00020" }
  var texts = List<Html>()
  for i, line in lines {
    baseline = label.y + size * (line_height * (F64(i) - F64(lines.size - 1) / 2.0) + 0.35)
    texts.push("""
      <text x="{label.x.to_fixed(2)}" y="{baseline.to_fixed(2)}" font-size="{size.to_fixed(1)}" fill="{color}">{line}</text>
      """)
  }

  "{texts}"
}
