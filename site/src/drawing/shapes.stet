// The few shapes that every picture is made from.
import browser
import math { tau }
import ./geometry { Curve, Point }

pub type Pen = CanvasRenderingContext2D

pub const ink = "#43282b"
pub const gold = "#f4b942"
pub const cream = "#fffaf0"

// Paints a canvas now, and again whenever the browser gives it back blank, as it does after a
// restart of its graphics. It goes on until its caller is stopped.
pub fn keep_painted(canvas: HTMLCanvasElement, width: F64, draw: fn(Pen)) {
  loop {
    draw(fresh_pen(canvas, width) else return)
    _ = await canvas.next_contextrestored()
  }
}

// Wipes a canvas, and returns a pen for which it's `width` units wide.
fn fresh_pen(canvas: HTMLCanvasElement, width: F64) -> Pen? {
  pen = try canvas.get_context("2d")
  scale = F64(canvas.width) / width
  pen.reset_transform()
  pen.clear_rect(0, 0, canvas.width, canvas.height)
  pen.scale(scale, scale)
  pen.line_cap = :round
  pen.line_join = :round
  pen.text_align = :center
  pen.text_baseline = :middle
  pen
}

// Runs `draw` with the origin moved to `at`.
pub fn placed(pen: Pen, at: Point, scale: F64 = 1.0, turn: F64 = 0.0, draw: fn()) {
  pen.save()
  pen.translate(at.x, at.y)
  pen.rotate(turn)
  pen.scale(scale, scale)
  draw()
  pen.restore()
}

pub fn fill(pen: Pen, color: Str) {
  pen.fill_style = color
  pen.fill()
}

// Draws a line along the latest shape.
pub fn outline(pen: Pen, color: Str, width: F64) {
  pen.stroke_style = color
  pen.line_width = width
  pen.stroke()
}

pub fn box(pen: Pen, color: Str, x: F64, y: F64, width: F64, height: F64, radius: F64 = 0.0) {
  pen.begin_path()
  pen.round_rect(x, y, width, height, radius)
  fill(pen, color)
}

pub fn oval(pen: Pen, color: Str, x: F64, y: F64, across: F64, down: F64) {
  pen.begin_path()
  pen.ellipse(x, y, across, down, 0, 0, tau)
  fill(pen, color)
}

pub fn disc(pen: Pen, color: Str, x: F64, y: F64, radius: F64) {
  oval(pen, color, x, y, radius, radius)
}

pub fn polygon(pen: Pen, color: Str, corners: [(F64, F64)]) {
  pen.begin_path()
  for (x, y) in corners { pen.line_to(x, y) }
  pen.close_path()
  fill(pen, color)
}

pub fn line(pen: Pen, color: Str, width: F64, points: [(F64, F64)]) {
  pen.begin_path()
  for (x, y) in points { pen.line_to(x, y) }
  outline(pen, color, width)
}

// A polygon whose corners are rounded off, starting up to `radius` from each.
pub fn blob(pen: Pen, color: Str, corners: [Point], radius: F64) {
  pen.begin_path()
  for index, corner in corners {
    start = step_toward(corner, corners[(index - 1).floor_mod(corners.size)], radius)
    end = step_toward(corner, corners[(index + 1) % corners.size], radius)
    pen.line_to(start.x, start.y)
    pen.quadratic_curve_to(corner.x, corner.y, end.x, end.y)
  }

  pen.close_path()
  fill(pen, color)
}

fn step_toward(from: Point, to: Point, distance: F64) -> Point {
  from.toward(to, min(0.5, distance / from.distance(to)))
}

pub fn trace_curve(pen: Pen, color: Str, width: F64, curve: Curve, dashes: [F64] = []) {
  pen.begin_path()
  pen.move_to(curve.start.x, curve.start.y)
  pen.quadratic_curve_to(curve.control.x, curve.control.y, curve.end.x, curve.end.y)
  pen.set_line_dash(dashes)
  outline(pen, color, width)
  pen.set_line_dash(List<F64>())
}

pub fn figure(pen: Pen, color: Str, text: Str, x: F64, y: F64, size: Int) {
  pen.font = "bold {size}px system-ui, sans-serif"
  pen.fill_style = color
  pen.fill_text(text, x, y + 1.0)
}

// White words on a pill of some color.
pub fn tag(pen: Pen, color: Str, text: Str, at: Point) {
  pen.font = "bold 15px system-ui, sans-serif"
  width = pen.measure_text(text).width + 16.0
  box(pen, color, at.x - width / 2.0, at.y - 12.0, width, 24.0, 12.0)
  outline(pen, "white", 2.0)
  figure(pen, "white", text, at.x, at.y, 15)
}

// A halo keeps a caption readable on any background.
pub fn caption(pen: Pen, text: Str, at: Point, size: Int = 15) {
  pen.font = "bold {size}px 'Iowan Old Style', Palatino, 'Times New Roman', serif"
  pen.stroke_style = cream
  pen.line_width = 4
  pen.stroke_text(text, at.x, at.y)
  pen.fill_style = ink
  pen.fill_text(text, at.x, at.y)
}
