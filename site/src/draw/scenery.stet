// The water, the sand and the rocks, which are painted only when the tank or the picture changes,
// or the browser has wiped them.
import browser
import math { tau }
import random { Rng }
import ../tank { Rock, Tank, sand_height }
import ../vector { Vector }
import ./pen { Pen, begin, dot, glow, gradient, outline, stroke_curve }

pub fn paint(pen: Pen, tank: Tank) {
  var rng = random.new(7)
  begin(pen, tank)
  paint_frame(pen, tank)
  pen.save()
  trace_glass(pen, tank, 0.0)
  pen.clip()
  paint_water(pen, tank)
  paint_ridge(pen, tank, 210.0, 0.0, "rgb(8 40 56 / 0.5)")
  paint_ridge(pen, tank, 110.0, 2.0, "rgb(6 30 43 / 0.7)")
  for (share, height) in [
    (-0.37, 170.0), (-0.33, 115.0), (0.02, 105.0), (0.34, 150.0), (0.38, 205.0),
  ] {
    paint_sea_pen(pen, share * tank.width, height, (rng.float() - 0.5) * 70.0)
  }

  for rock in tank.rocks { paint_rock(pen, rock, edit rng) }
  paint_sand(pen, tank, edit rng)
  pen.restore()
}

fn trace_glass(pen: Pen, tank: Tank, margin: F64) {
  corner = Vector { x: -tank.width / 2.0 - margin, y: -tank.depth - margin }
  pen.begin_path()
  pen.rect(corner.x, corner.y, tank.width + 2.0 * margin, tank.height() + 2.0 * margin)
}

// A tank that doesn't fill the picture is set in the gallery's dark wall, which it lights a little.
fn paint_frame(pen: Pen, tank: Tank) {
  for ring in 1..=20 {
    paint_border(pen, tank, 16.0 + 0.5 * F64(ring * ring), "rgb(60 160 175 / 0.012)")
  }

  paint_border(pen, tank, 16.0, "#4a6770")
  paint_border(pen, tank, 13.0, "#1b303a")
  paint_border(pen, tank, 3.0, "#040c12")
}

fn paint_border(pen: Pen, tank: Tank, width: F64, color: Str) {
  trace_glass(pen, tank, width / 2.0)
  pen.line_width = width
  pen.stroke_style = color
  pen.stroke()
}

fn paint_water(pen: Pen, tank: Tank) {
  surface = Vector { y: -tank.depth }
  pen.fill_style =
    gradient(pen, surface, Vector {}, [(0.0, "#0f4658"), (0.55, "#0a3043"), (1.0, "#082434")])
  pen.fill_rect(-tank.width, -tank.depth, 2.0 * tank.width, tank.depth + sand_height)
  glow(pen, surface + Vector { x: 60.0, y: -80.0 }, 720.0, "96 205 210", 0.3)

  // Each shaft of light is a few faint wedges, which gives it a soft edge.
  pen.fill_style = gradient(pen, surface, Vector {}, [
    (0.0, "rgb(170 235 235 / 0.012)"),
    (0.9, "rgb(170 235 235 / 0)"),
  ])
  for (x, width) in [(-210.0, 5.0), (-40.0, 9.0), (150.0, 4.0), (300.0, 7.0)] {
    for layer in 1..=6 {
      (top, foot) = (surface + Vector { x }, Vector { x: 2.2 * x - 70.0 })
      half = Vector { x: width * F64(layer) }
      outline(pen, [top - half, top + half, foot + half * 2.4, foot - half * 2.4])
      pen.fill()
    }
  }
}

fn paint_ridge(pen: Pen, tank: Tank, height: F64, seed: F64, color: Str) {
  skyline = List.filled_by(121, step => {
    x = tank.width * (F64(step) / 120.0 - 0.5)
    swell =
      0.4 * (x / 170.0 + seed).sin() + 0.14 * (x / 61.0 + seed).sin() + 0.04 * (x / 19.0).sin()
    Vector { x, y: -height * (0.8 + swell) }
  })

  outline(pen, skyline + [Vector { x: tank.width }, Vector { x: -tank.width }])
  pen.fill_style = color
  pen.fill()
}

fn paint_sea_pen(pen: Pen, x: F64, height: F64, lean: F64) {
  stem = List.filled_by(25, step => {
    share = F64(step) / 24.0
    Vector { x: x + lean * share * share, y: -height * share }
  })

  stroke_curve(pen, stem, 3.0, "#6a5648")
  for step in 7..25 {
    span = height * 0.14 * (F64(step - 5) / 20.5 * tau / 2.0).sin()
    for side in [-span, span] {
      leaf = [
        stem[step],
        stem[step] + Vector { x: side * 0.7, y: -1.0 },
        stem[step] + Vector { x: side, y: -11.0 },
      ]
      stroke_curve(pen, leaf, 2.6, "rgb(176 118 78 / 0.55)")
    }
  }
}

fn paint_rock(pen: Pen, rock: Rock, edit rng: Rng) {
  edge = List.filled_by(73, step => {
    angle = tau * F64(step) / 72.0
    rock.center + Vector.at_angle(angle) * rock.reach(angle)
  })

  to_light = Vector { x: 0.25, y: -1.0 } * rock.radius
  pen.save()
  outline(pen, edge)
  pen.fill_style = gradient(pen, rock.center + to_light, rock.center - to_light * 0.7, [
    (0.0, "#55737a"), (0.4, "#2d4651"), (1.0, "#11222d"),
  ])
  pen.fill()
  pen.clip()
  for _ in 0..26 {
    glow(
      pen,
      spot_on(rock, edit rng),
      12.0 + 30.0 * rng.float(),
      if rng.chance(0.6) { "6 16 24" } else { "140 170 150" },
      0.16,
    )
  }

  for _ in 0..(rock.radius * 5.0).to_int_clamped() {
    color = if rng.chance(0.5) { "rgb(200 225 220 / 0.11)" } else { "rgb(0 8 14 / 0.2)" }
    dot(pen, spot_on(rock, edit rng), 0.5 + 1.5 * rng.float(), color)
  }

  outline(pen, edge)
  pen.line_width = 4
  pen.stroke_style = gradient(pen, rock.center + to_light, rock.center, [
    (0.0, "rgb(170 220 215 / 0.4)"),
    (1.0, "rgb(170 220 215 / 0)"),
  ])
  pen.stroke()
  pen.restore()
}

fn spot_on(rock: Rock, edit rng: Rng) -> Vector {
  rock.center + Vector.at_angle(tau * rng.float()) * (1.15 * rock.radius * rng.float().sqrt())
}

fn paint_sand(pen: Pen, tank: Tank, edit rng: Rng) {
  shore = List.filled_by(101, step => {
    x = tank.width * (F64(step) / 100.0 - 0.5)
    Vector { x, y: -4.0 + 2.0 * (x / 47.0).sin() + (x / 17.0).sin() }
  })

  bottom = Vector { y: sand_height + 2.0 }
  outline(pen, shore + [bottom + Vector { x: tank.width }, bottom - Vector { x: tank.width }])
  pen.fill_style =
    gradient(pen, Vector {}, bottom, [(0.0, "#41565a"), (0.35, "#283c44"), (1.0, "#0c1c26")])
  pen.fill()
  for _ in 0..1500 {
    depth = rng.float()
    grain = Vector { x: tank.width * (rng.float() - 0.5), y: sand_height * depth * depth }
    color = if rng.chance(0.55) { "rgb(215 220 195 / 0.15)" } else { "rgb(0 10 16 / 0.25)" }
    dot(pen, grain, 0.5 + 1.2 * rng.float(), color)
  }
}
