// Helpers for tests that open the page.
import test_tabs { BrowserTab, TestColor, css, open_blank_tab, wait }
import ./grid

// The GPU is drawn in software, so the window is small, and is only drawn on by `develop`.
pub fn open_cabin() -> BrowserTab {
  tab = open_blank_tab()
  tab.add_gpu()
  tab.resize(700, 900)
  tab.set_gpu_drawing(false)
  tab.visit("/")
  tab
}

pub fn develop(tab: BrowserTab) {
  tab.set_gpu_drawing(true)
  wait(50ms)
  tab.set_gpu_drawing(false)
}

// Where a place in the cabin is on the canvas.
fn on_canvas(tab: BrowserTab, x: F64, y: F64) -> (F64, F64) {
  box = tab.bounding_box(css("canvas"))
  scale = min(box.width / grid.width, box.height / grid.height)
  (box.width / 2.0 + (x - grid.width / 2) * scale, box.height / 2.0 + (y - grid.height / 2) * scale)
}

pub fn color_at(tab: BrowserTab, x: F64, y: F64) -> TestColor {
  (left, top) = on_canvas(tab, x, y)
  tab.color_at(css("canvas"), left, top)
}

pub type Hue = dark | aqua | blue | violet | green | orange | pale | pink | other

// Roughly what color the picture has at a place in the cabin.
pub fn hue_at(tab: BrowserTab, x: F64, y: F64) -> Hue {
  TestColor { r, g, b, .. } = color_at(tab, x, y)
  if max(r, max(g, b)) < 120 { return :dark }
  if b > g + 50 and r > g - 25 { return :violet }
  if b > r + 50 and b > g + 15 {
    return if b > g + 58 { :blue } else { :aqua }
  }

  if g > r + 60 and g > b + 15 { return :green }
  if r > g + 80 and b > g { return :pink }
  if r > b + 80 and r > g + 30 { return :orange }
  if min(r, min(g, b)) > 150 { :pale } else { :other }
}

pub fn point_at(tab: BrowserTab, x: F64, y: F64) {
  (left, top) = on_canvas(tab, x, y)
  tab.point_at(css("canvas"), left, top)
}

pub fn drag(tab: BrowserTab, from: (F64, F64), to: (F64, F64), time: Duration = 50ms) {
  point_at(tab, from.0, from.1)
  tab.pointer_down()
  point_at(tab, to.0, to.1)
  wait(time)
  tab.pointer_up()
  wait(50ms)
}

// The milliliters that the panel shows.
pub data Shown { served: Int, drunk: Int, at_lip: Int, stranded: Int, floating: Int }

pub fn figures(tab: BrowserTab) -> Shown {
  names = tab.texts(css(".figures dt"))
  expect names == ["Drunk", "Held at the lip", "Held, but stranded", "Floating"]
  [served, drunk, at_lip, stranded, floating] =
    tab.texts(css(".served, .figures dd")).map(milliliters) else panic("a figure is missing")
  expect drunk + at_lip + stranded + floating == served
  Shown { served, drunk, at_lip, stranded, floating }
}

fn milliliters(text: Text) -> Int {
  text.strip_suffix(" mL")?.to_int() else panic("not an amount")
}
