// Small things that every part of the picture uses.
import browser
import math { tau }

pub type Pen = CanvasRenderingContext2D

pub data Point { x: F64 = 0.0, y: F64 = 0.0 }
pub Point is vector

// Red, green and blue, each from 0 to 255.
pub data Color { r: F64, g: F64, b: F64 }
pub Color is vector

pub fn Color.css(self, opacity: F64 = 1.0) -> Text {
  "rgb({@r.to_fixed(0)} {@g.to_fixed(0)} {@b.to_fixed(0)} / {opacity.to_fixed(3)})"
}

pub const candlelight = Color { r: 255.0, g: 214.0, b: 140.0 }
pub const alarm = Color { r: 255.0, g: 112.0, b: 120.0 }
pub const mint = Color { r: 143.0, g: 227.0, b: 192.0 }
pub const moonlight = Color { r: 205.0, g: 225.0, b: 255.0 }

// A number from 0 to 1 that looks random, and is the same in every frame.
pub fn scatter(index: Int, salt: F64) -> F64 {
  wave = (F64(index) * 12.9898 + salt * 78.233).sin() * 43758.5453
  wave - wave.floor()
}

// Paints with the origin moved to a point, and then puts the pen back as it was.
pub fn at(pen: Pen, point: Point, scale: F64, opacity: F64, paint: fn()) {
  if opacity < 0.005 { return }
  pen.save()
  pen.translate(point.x, point.y)
  pen.scale(scale, scale)
  pen.global_alpha = pen.global_alpha * opacity.clamp(0.0, 1.0)
  paint()
  pen.restore()
}

// An outline is written as it is in SVG.
pub fn fill(pen: Pen, outline: Str, color: Str) {
  pen.fill_style = color
  pen.fill(Path2D(outline))
}

pub fn stroke(pen: Pen, outline: Str, color: Str, width: F64) {
  pen.stroke_style = color
  pen.line_width = width
  pen.line_cap = :round
  pen.line_join = :round
  pen.stroke(Path2D(outline))
}

pub fn dashes(pen: Pen, outline: Str, color: Str, width: F64) {
  pen.save()
  pen.set_line_dash([width, width * 2.6])
  stroke(pen, outline, color, width)
  pen.restore()
}

pub fn oval(pen: Pen, x: F64, y: F64, across: F64, down: F64, color: Str) {
  pen.fill_style = color
  pen.begin_path()
  pen.ellipse(x, y, across, down, 0, 0, tau)
  pen.fill()
}

pub fn disc(pen: Pen, x: F64, y: F64, radius: F64, color: Str) {
  oval(pen, x, y, radius, radius, color)
}

// A soft light, which `flatness` squashes into a cloud.
pub fn glow(
  pen: Pen,
  center: Point,
  radius: F64,
  color: Color,
  strength: F64,
  flatness: F64 = 1.0,
) {
  pen.save()
  pen.translate(center.x, center.y)
  pen.scale(1, 1.0 / flatness)
  light = pen.create_radial_gradient(0, 0, 0, 0, 0, radius)
  light.add_color_stop(0, color.css(opacity: strength))
  light.add_color_stop(0.45, color.css(opacity: strength * 0.4))
  light.add_color_stop(1, color.css(opacity: 0.0))
  pen.fill_style = light
  pen.fill_rect(-radius, -radius, radius * 2.0, radius * 2.0)
  pen.restore()
}

pub fn write(pen: Pen, text: Str, x: F64, y: F64, size: Int, color: Str) {
  pen.font = "600 {size}px system-ui, sans-serif"
  pen.text_align = :center
  pen.text_baseline = :middle
  pen.fill_style = color
  pen.fill_text(text, x, y)
}
