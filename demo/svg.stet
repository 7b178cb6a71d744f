// One way to draw a diagram. Copy it, and change it to suit your report.

import markup
import venn { Canvas, Captioned, Circle, Diagram, Extent, Line, Rect, Subject }

const colors: List<Text> = ["#0072b2", "#e69f00", "#009e73", "#d55e00", "#cc79a7", "#56b4e9"]
const font_size = 14.0
const line_height = 18.0

// This is an estimate, since a letter is about 0.6 of the font's size wide. Measure the text if you
// have the font.
pub fn caption_size(subject: Subject) -> Extent {
  Extent { width: font_size * 0.6 * F64(words_for(subject).char_count() + 1), height: line_height }
}

fn words_for(subject: Subject) -> Text {
  match subject {
    :name(name) => name
    :count(_, count) => count.with_commas()
  }
}

// The captions that were left out are listed below the canvas.
pub fn draw(captioned: Captioned, canvas: Canvas) -> Html {
  Captioned { diagram, captions } = captioned
  var shapes = List<Html>(), height = canvas.height
  for i, circle in diagram.circles { shapes.push(draw_circle(circle, colors[i % colors.size])) }
  for caption in captions {
    subject = caption.subject
    match caption.placement {
      :inside(box) => shapes.push(draw_words(diagram, subject, box))
      :callout(box, line) => shapes.extend([draw_line(line), draw_words(diagram, subject, box)])
      :left_out(reason) => {
        count = if subject is :count(_, _) { " ({words_for(subject)})" } else { "" }
        shapes.push(draw_note("Left out {subject}{count}: {reason}", canvas.padding, height))
        height += line_height
      }
    }
  }

  """
    <svg xmlns="http://www.w3.org/2000/svg" width="{canvas.width}" height="{height}" font-family="sans-serif" font-size="{font_size}" text-anchor="middle">{shapes}</svg>
    """
}

fn draw_circle(circle: Circle, color: Str) -> Html {
  (x, y, radius) = (circle.x.to_fixed(2), circle.y.to_fixed(2), circle.radius.to_fixed(2))
  """
    <circle cx="{x}" cy="{y}" r="{radius}" fill="{color}" fill-opacity="0.3" stroke="{color}"/>
    """
}

fn draw_line(line: Line) -> Html {
  Line { from, to } = line
  """
    <line x1="{from.x.to_fixed(2)}" y1="{from.y.to_fixed(2)}" x2="{to.x.to_fixed(2)}" y2="{to.y.to_fixed(2)}" stroke="#444"/>
    """
}

// A count is the true one, and is red if its region isn't true to it.
fn draw_words(diagram: Diagram, subject: Subject, box: Rect) -> Html {
  is_wrong =
    subject is :count(sets, _) and diagram.wrong_regions().any(region => region.sets == sets)
  color = if is_wrong { "#b00020" } else { "black" }
  """
    <text x="{box.center().x.to_fixed(2)}" y="{baseline(box.top)}" fill="{color}">{words_for(subject)}</text>
    """
}

fn draw_note(note: Str, left: F64, top: F64) -> Html {
  """
    <text x="{left}" y="{baseline(top)}" text-anchor="start">{note}</text>
    """
}

fn baseline(top: F64) -> Text { (top + line_height / 2.0 + 0.35 * font_size).to_fixed(2) }
