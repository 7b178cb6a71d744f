// Shows how a magazine's audiences overlap. It prints the picture as SVG, and logs what the picture
// gets wrong.

import venn { Canvas, Sets }
import ./svg

fn main() {
  audiences = Sets.from_counts([
    (["Website"], 5200),
    (["Newsletter"], 3100),
    (["Podcast"], 1800),
    (["Members"], 450),
    (["Print"], 900),
    (["Website", "Newsletter"], 1400),
    (["Website", "Podcast"], 600),
    (["Newsletter", "Podcast"], 520),
    (["Website", "Newsletter", "Podcast"], 280),
    (["Newsletter", "Members"], 450),
    (["Website", "Members"], 150),
    (["Website", "Newsletter", "Members"], 150),
    (["Podcast", "Members"], 12),
    (["Newsletter", "Podcast", "Members"], 12),
  ])

  canvas = Canvas { width: 800.0, height: 500.0, padding: 10.0 }
  captioned = venn.lay_out_with_captions(audiences, canvas, subject => svg.caption_size(subject))
  Console.print(svg.draw(captioned, canvas).xml())
  for region in captioned.diagram.wrong_regions() { Log.line("{region}") }
}
