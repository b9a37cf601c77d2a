// The grains, on the gong and on the cloth.
import browser
import math { tau }
import ../grain { Grain, Kind }

type Pen = CanvasRenderingContext2D

const poppy_size = 0.0068
const salt_size = 0.0062
const pepper_radius = 0.017

pub fn paint(pen: Pen, grains: [Grain]) {
  pen.fill_style = "#fffaf0"
  paint_specks(pen, grains, salt_size, grain => grain.kind == :salt)
  pen.fill_style = "#151a2b"
  paint_specks(pen, grains, poppy_size, grain => grain.kind == :poppy and grain.stage != :spilled)

  // Against the dark cloth, poppy seeds show their blue.
  pen.fill_style = "#8d9bbd"
  paint_specks(pen, grains, poppy_size, grain => grain.kind == :poppy and grain.stage == :spilled)
  for grain in grains {
    if grain.kind == :pepper { paint_peppercorn(pen, grain) }
  }
}

// No two neighbors in the list are the same size, which keeps a heap from looking like paint.
fn paint_specks(pen: Pen, grains: [Grain], size: F64, is_wanted: fn(Grain) -> Bool) {
  for i, grain in grains {
    if not is_wanted(grain) { continue }
    side = size * (0.7 + 0.1 * F64(i % 6))
    pen.fill_rect(
      grain.place.x - side / 2.0,
      grain.place.y - grain.height() - side / 2.0,
      side,
      side,
    )
  }
}

fn paint_peppercorn(pen: Pen, grain: Grain) {
  (x, y) = (grain.place.x, grain.place.y - grain.height())
  radius = pepper_radius + 0.1 * grain.height()
  paint_disc(pen, x + 0.005, grain.place.y + 0.007, pepper_radius, "rgb(20 8 0 / 0.38)")
  paint_disc(pen, x, y, radius, "#2b1710")
  paint_disc(pen, x - 0.15 * radius, y - 0.15 * radius, 0.72 * radius, "#57301f")
  paint_disc(pen, x - 0.35 * radius, y - 0.38 * radius, 0.25 * radius, "#b58963")
}

fn paint_disc(pen: Pen, x: F64, y: F64, radius: F64, color: Str) {
  pen.fill_style = color
  pen.begin_path()
  pen.arc(x, y, radius, 0, tau)
  pen.fill()
}
