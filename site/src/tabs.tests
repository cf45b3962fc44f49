// Helpers for tests that open the page.
import test_tabs { BrowserTab, TestColor, css, open_blank_tab, wait }
import ./grid

// The GPU is drawn in software, so the window is small, and is only drawn on by `develop`.
pub fn open_cabin() -> BrowserTab {
  tab = open_blank_tab()
  tab.add_gpu()
  tab.resize(720, 450)
  tab.set_gpu_drawing(false)
  tab.visit("/")
  tab
}

pub fn develop(tab: BrowserTab) {
  tab.set_gpu_drawing(true)
  wait(50ms)
  tab.set_gpu_drawing(false)
}

// Where a place in the cabin is on the canvas.
fn on_canvas(tab: BrowserTab, x: F64, y: F64) -> (F64, F64) {
  box = tab.bounding_box(css("canvas"))
  scale = min(box.width / grid.width, box.height / grid.height)
  (box.width / 2.0 + (x - grid.width / 2) * scale, box.height / 2.0 + (y - grid.height / 2) * scale)
}

pub type Hue = dark | blue | green | orange | pale | other

// Roughly what color the picture has at a place in the cabin.
pub fn hue_at(tab: BrowserTab, x: F64, y: F64) -> Hue {
  (left, top) = on_canvas(tab, x, y)
  TestColor { r, g, b, .. } = tab.color_at(css("canvas"), left, top)
  if max(r, max(g, b)) < 120 { return :dark }
  if b > r + 50 and b > g + 15 { return :blue }
  if g > r + 60 and g > b + 15 { return :green }
  if r > b + 80 and r > g + 30 { return :orange }
  if min(r, min(g, b)) > 150 { :pale } else { :other }
}
