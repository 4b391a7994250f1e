// Plain shapes on the diagram's canvas.
import browser
import math { tau }

import ./projection { Point, diagram_height, diagram_width }

// It's a port so that a test can read back what is drawn.
pub port Pen {
  // Wipes the canvas, and gives it as many pixels as it covers on the screen.
  clear()
  line(points: [Point], color: Str, width: F64, dash: F64)
  fill(points: [Point], color: Str)
  ring(center: Point, radius: F64, color: Str, dash: F64)
  dot(center: Point, radius: F64, color: Str)
  write(text: Str, at: Point, color: Str, max_width: F64)
}

pub data CanvasPen { context: CanvasRenderingContext2D }

pub fn ink(hex: Int, opacity: F64 = 1.0) -> Text {
  "rgb({hex >> 16} {(hex >> 8) & 255} {hex & 255} / {opacity.to_fixed(2)})"
}

pub CanvasPen is Pen {
  fn clear(self) {
    canvas = @context.canvas
    sharpness = F64(canvas.client_width) * window.device_pixel_ratio / diagram_width
    canvas.width = (diagram_width * sharpness).round()
    canvas.height = (diagram_height * sharpness).round()
    @context.set_transform(sharpness, 0, 0, sharpness, 0, 0)
    @context.line_join = :round
    @context.line_cap = :round
  }

  fn line(self, points: [Point], color: Str, width: F64, dash: F64) {
    @follow(points)
    @stroke(color, width, dash)
  }

  fn fill(self, points: [Point], color: Str) {
    @follow(points)
    @context.fill_style = color
    @context.fill()
  }

  fn ring(self, center: Point, radius: F64, color: Str, dash: F64) {
    @context.begin_path()
    @context.arc(center.x, center.y, radius, 0, tau)
    @stroke(color, 1.8, dash)
  }

  fn dot(self, center: Point, radius: F64, color: Str) {
    @context.begin_path()
    @context.arc(center.x, center.y, radius, 0, tau)
    @context.fill_style = color
    @context.fill()
  }

  fn write(self, text: Str, at: Point, color: Str, max_width: F64) {
    @context.font = "14px system-ui, sans-serif"

    // A dark edge keeps the text readable where it crosses a line.
    @context.stroke_style = "#09191f"
    @context.line_width = 4
    @context.set_line_dash([0, 0])
    @context.stroke_text(text, at.x, at.y, max_width: max_width)
    @context.fill_style = color
    @context.fill_text(text, at.x, at.y, max_width: max_width)
  }
}

fn CanvasPen.follow(self, points: [Point]) {
  @context.begin_path()
  for point in points { @context.line_to(point.x, point.y) }
}

fn CanvasPen.stroke(self, color: Str, width: F64, dash: F64) {
  @context.stroke_style = color
  @context.line_width = width
  @context.set_line_dash([dash, dash * 1.5])
  @context.stroke()
}
