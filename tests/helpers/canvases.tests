// The canvases that tests draw on.

import venn { Canvas, Options }

pub const square = Canvas { width: 400.0, height: 400.0 }
pub const padded_square = Canvas { ..square, padding: 10.0 }
pub const screen = Canvas { width: 600.0, height: 400.0 }
pub const padded_screen = Canvas { ..screen, padding: 10.0 }
pub const page = Canvas { width: 800.0, height: 500.0, padding: 10.0 }

// These are at the limits of what's accepted, so they leave floats few digits to spare.
pub const awkward_canvases = [
  Canvas { width: 1e6, height: 1.0 },
  Canvas { width: 1.0, height: 1e6 },
  Canvas { width: 1e6, height: 1e6, padding: 499_999.5 },
  Canvas { width: 1e-100, height: 1e-100 },
  Canvas { width: 1e100, height: 1e100 },
]

pub type Percent = Int where 0 <= it <= 100

// A canvas of any shape and scale, and options to suit it.
pub data Setting {
  width: u8,
  height: u8,
  padding: u8,
  power_of_two: i8,
  tolerance: Percent,
  // This is in thousandths of the shorter side, less its padding.
  min_width: u8,
}

pub fn Setting.canvas(self) -> Canvas {
  unit = 2.0.powi(@power_of_two)
  border = 2.0 * F64(@padding) + 1.0
  Canvas {
    width: (F64(@width) + border) * unit,
    height: (F64(@height) + border) * unit,
    padding: F64(@padding) * unit,
  }
}

pub fn Setting.options(self) -> Options {
  canvas = @canvas()
  side = min(canvas.width, canvas.height) - 2.0 * canvas.padding
  Options { tolerance: F64(@tolerance) / 100.0, min_width: side * F64(@min_width) / 1000.0 }
}
