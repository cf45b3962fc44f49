// The helpers that the page's tests share. Places are in cells, from the cabin's top left.
import json
import shading { Vec2, vec2 }
import test_tabs { BrowserTab, TestColor, css, open_blank_tab, wait }
import ./cups { Cup }
import ./design { Design }
import ./grid
import ./hand { Tool }
import ./vessel { Vessel }

// ## Opening the page

// The GPU is drawn in software, so the window is small, and is only drawn on by `develop`. A tab
// with no GPU is quicker, but has a notice across the middle of the cabin, which can't be touched.
fn blank_tab(has_gpu: Bool) -> BrowserTab {
  tab = open_blank_tab()
  if has_gpu {
    tab.add_gpu()
    tab.resize(700, 900)
    tab.set_gpu_drawing(false)
  }

  tab
}

pub fn open_cabin() -> BrowserTab {
  tab = blank_tab(has_gpu: true)
  tab.visit("/")
  tab
}

// A first visit, with My cup on show.
pub fn open_my_cup(has_gpu: Bool = false) -> BrowserTab {
  tab = blank_tab(has_gpu)
  tab.visit("/")
  click(tab, "My cup")
  tab
}

// Shows this as My cup, which was stored before the visit.
pub fn open_on(cup: Design, has_gpu: Bool = false) -> BrowserTab {
  tab = blank_tab(has_gpu)
  store_as_older_page(tab, cup)
  tab.visit("/")
  click(tab, "My cup")
  tab
}

pub fn open_phone(width: Int, height: Int) -> BrowserTab {
  tab = open_blank_tab()
  tab.add_touch_screen()
  tab.resize(width, height)
  tab.visit("/")
  tab
}

// ## Buttons, keys and dialogs

// A click, a key or a touch only queues an order. The world obeys that at the next frame, and the
// page then shows what came of it. This waits for three frames, which is time enough for both.
pub fn let_page_respond() { wait(50ms) }

pub fn click(tab: BrowserTab, target: Str) {
  tab.click(target)
  let_page_respond()
}

pub fn press(tab: BrowserTab, key: Str) {
  tab.press(key)
  let_page_respond()
}

// The titles of the dialogs that are open.
pub fn questions(tab: BrowserTab) -> List<Text> { tab.texts(css("dialog h2")) }

pub fn answer(tab: BrowserTab, button: Str) {
  click(tab, button)
  expect questions(tab).is_empty()
}

// ## The pointer

pub type Place = (F64, F64)

// No ready-made cup comes near this.
pub const far_corner: Place = (120.0, 10.0)

// Where a place in the cabin is on the canvas.
pub fn on_canvas(tab: BrowserTab, x: F64, y: F64) -> (F64, F64) {
  box = tab.bounding_box(css("canvas"))
  scale = min(box.width / grid.width, box.height / grid.height)
  (box.width / 2.0 + (x - grid.width / 2) * scale, box.height / 2.0 + (y - grid.height / 2) * scale)
}

pub fn point_at(tab: BrowserTab, x: F64, y: F64) {
  (left, top) = on_canvas(tab, x, y)
  tab.point_at(css("canvas"), left, top)
}

// Picks a tool and presses it on a place, until `let_go`.
pub fn hold(tab: BrowserTab, tool: Tool, place: Place) {
  tab.click(tool.title)
  point_at(tab, place.0, place.1)
  tab.pointer_down()
  let_page_respond()
}

pub fn let_go(tab: BrowserTab) {
  tab.pointer_up()
  let_page_respond()
}

pub fn touch(tab: BrowserTab, tool: Tool, place: Place) {
  hold(tab, tool, place)
  let_go(tab)
}

// This uses the tool that's already picked. With a `time`, it stays pressed for that long.
pub fn drag(tab: BrowserTab, from: Place, to: Place, time: Duration? = none) {
  point_at(tab, from.0, from.1)
  tab.pointer_down()
  point_at(tab, to.0, to.1)
  if time is some(held) { wait(held) } else { let_page_respond() }
  let_go(tab)
}

// Picks a tool, and makes a stroke from each of these places to the next.
pub fn draw(tab: BrowserTab, tool: Tool, path: [Place]) {
  tab.click(tool.title)
  for k in 1..path.size { drag(tab, path[k - 1], path[k]) }
}

// ## The picture

// Has the GPU draw the picture as it is now.
pub fn develop(tab: BrowserTab) {
  tab.set_gpu_drawing(true)
  let_page_respond()
  tab.set_gpu_drawing(false)
}

pub fn color_at(tab: BrowserTab, x: F64, y: F64) -> TestColor {
  (left, top) = on_canvas(tab, x, y)
  tab.color_at(css("canvas"), left, top)
}

pub type Hue = dark | aqua | blue | violet | green | orange | pale | pink | other

// Roughly what color the picture has at a place in the cabin.
pub fn hue_at(tab: BrowserTab, x: F64, y: F64) -> Hue {
  TestColor { r, g, b, .. } = color_at(tab, x, y)
  if max(r, max(g, b)) < 120 { return :dark }
  if b > g + 50 and r > g - 25 { return :violet }
  if b > r + 50 and b > g + 15 {
    return if b > g + 58 { :blue } else { :aqua }
  }

  if g > r + 60 and g > b + 15 { return :green }
  if r > g + 80 and b > g { return :pink }
  if r > b + 80 and r > g + 30 { return :orange }
  if min(r, min(g, b)) > 150 { :pale } else { :other }
}

// ## What the page says

pub fn is_showing(tab: BrowserTab, cup: Cup) -> Bool { tab.texts(css(".lesson")) == [cup.lesson()] }

// What it says beside the trial's button.
pub fn trial_status(tab: BrowserTab) -> List<Text> { tab.texts(css(".tests [role=status]")) }

// The milliliters that the panel shows.
pub data Shown { served: Int, drunk: Int, at_lip: Int, stranded: Int, floating: Int }

pub fn figures(tab: BrowserTab) -> Shown {
  names = tab.texts(css(".figures dt"))
  expect names == ["Drunk", "Held at the lip", "Held, but stranded", "Floating"]
  [served, drunk, at_lip, stranded, floating] =
    tab.texts(css(".served, .figures dd")).map(milliliters) else panic("a figure is missing")
  expect drunk + at_lip + stranded + floating == served
  Shown { served, drunk, at_lip, stranded, floating }
}

fn milliliters(text: Text) -> Int {
  text.strip_suffix(" mL")?.to_int() else panic("not an amount")
}

// ## My cup in storage

pub const own_key = "own-cup"

// An older page stored a bare `Design`. Today's adds when it was drawn, and takes a cup that has no
// such time for a new drawing.
pub fn store_as_older_page(tab: BrowserTab, cup: Design, is_heard: Bool = true) {
  tab.store(:local, own_key, json.encode(cup), is_heard)
}

// It's read as an older page would read it, which passes over the time.
pub fn stored_cup(tab: BrowserTab) -> Design {
  text = tab.stored(:local, own_key) else return Cup.own.design()
  json.try_decode<Design>(text) else panic("the stored cup can't be read")
}

pub fn has_wall_at(cup: Design, x: F64, y: F64) -> Bool {
  not Vessel(cup.strokes).is_open(grid.cell_under(vec2(F32(x), F32(y))))
}

// The page sees a place only as a pixel of the canvas, so it can be a little off.
pub fn is_at(found: Vec2, x: F32, y: F32) -> Bool { (found - vec2(x, y)).length() < 0.2 }

// ## The shelf

pub fn give_name(tab: BrowserTab, name: Str) {
  tab.type("Name", name)
  press(tab, "enter")
}

pub fn save_as(tab: BrowserTab, name: Str, button: Str = "Save to shelf") {
  click(tab, button)
  give_name(tab, name)
  expect questions(tab).is_empty()
}

pub fn remove(tab: BrowserTab, name: Str) {
  click(tab, "Remove {name}")
  expect questions(tab) == ["Remove {name} from the shelf?"]
  answer(tab, "Remove it")
}
