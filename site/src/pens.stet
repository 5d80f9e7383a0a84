// Helpers for drawing on a canvas.
import browser
import math { tau }

pub type Pen = CanvasRenderingContext2D

pub fn pen_of(canvas: HTMLCanvasElement) -> Pen {
  canvas.get_context("2d") else panic("every canvas here is a 2D one")
}

// A pen for a new canvas that isn't on the page.
pub fn scratch_pen(width: Int, height: Int) -> Pen {
  canvas = document.create_element("canvas")
  canvas.width = width
  canvas.height = height
  pen_of(canvas)
}

// Replaces the whole of a square canvas.
pub fn put_pixels(pen: Pen, pixels: [u8]) {
  side = pen.canvas.width
  pen.put_image_data(ImageData(Uint8ClampedArray(pixels), side), 0, 0)
}

pub fn fill_oval(pen: Pen, x: F64, y: F64, half_width: F64, half_height: F64) {
  pen.begin_path()
  pen.ellipse(x, y, half_width, half_height, 0, 0, tau)
  pen.fill()
}
