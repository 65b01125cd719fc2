// Slime in the water: fine threads, each in a haze of mucus, with a film between neighbors.
import browser
import ../slime { Thread }
import ./pen { Pen, View, dot, glow, outline, stroke_curve }

pub fn paint(pen: Pen, threads: [Thread], view: View) {
  for index, thread in threads {
    if not thread.nodes.any(node => view.sees(node, 60.0)) { continue }
    pen.global_alpha = thread.opacity
    if index >= 2 { paint_film(pen, threads[index - 2], thread) }
    glow(pen, thread.nodes[thread.slack.to_int_clamped() % 6 + 2], 52.0, "205 240 240", 0.06)
    stroke_curve(pen, thread.nodes, 4.0, "rgb(215 245 245 / 0.08)")
    stroke_curve(pen, thread.nodes, 0.8, "rgb(240 255 255 / 0.3)")
    dot(pen, thread.nodes[4].toward(thread.nodes[5], 0.5), 1.7, "rgb(240 255 255 / 0.4)")
  }

  pen.global_alpha = 1
}

// The film thins as the threads part, until it's gone.
fn paint_film(pen: Pen, a: Thread, b: Thread) {
  gap = max((a.nodes[0] - b.nodes[0]).length(), (a.nodes[6] - b.nodes[6]).length())
  if gap > 110.0 { return }
  outline(pen, a.nodes[..7].list() + b.nodes[..7].reversed())
  pen.fill_style = "rgb(215 245 245 / {(0.08 * (1.0 - gap / 110.0)).to_fixed(3)})"
  pen.fill()
}
