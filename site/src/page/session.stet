// Runs the world. The views send it orders, and show its status.
import browser
import gpu
import graphics
import ../cups { Cup }
import ../grid { Side }
import ../hand { Tool }
import ../logbook { Logbook }
import ../picture/scene
import ../scenery/scenery { Scenery }
import ../tally { Tally }
import ../trial { Stage }
import ../world { Order, Replacement, World }
import ./autosave
import ./shelving

const tick_seconds = 1.0 / 60.0

// What the page shows in words. The figures are in milliliters.
pub data Status {
  cup: Cup = :teardrop,
  figures: Tally = Tally {},
  stage: Stage? = none,
  percent_done: Int = 0,
  shortfall: Int? = none,
  question: Replacement? = none,
  thrust: Side? = none,
  can_undo: Bool = false,
  can_redo: Bool = false,
  log: Logbook = Logbook(),
}

pub var status = Status {}
pub var tool = Tool.squeeze
pub var has_gpu: Bool? = none
var screen: HTMLCanvasElement? = none
var orders: List<Order> = []
var is_asked_to_save = false

pub fn send(order: Order) { @orders.push(order) }

// The shelf's dialog opens at the next frame, in `take_input`.
pub fn ask_to_save_own_cup() { @is_asked_to_save = true }

pub fn pick_up(chosen: Tool) { @tool = chosen }

pub fn draw_on(canvas: HTMLCanvasElement) { @screen = canvas }

// A browser may take its GPU away, as after a long sleep, and then have none for a while.
task find_gpu {
  loop {
    @has_gpu = await gpu.start()
    if @has_gpu == true {
      await gpu.lost()
      @has_gpu = none
    }

    await sleep(2s)
  }
}

// The world keeps nothing on the GPU, so it outlasts losing that.
task play {
  var state = World(autosave.own_cup()), extras = Scenery(state)
  var last_frame = await Window.next_frame(), unspent = tick_seconds / 4.0
  loop {
    now = await Window.next_frame()
    take_input(edit state)

    // A hidden tab gets no frames, and a slow machine can't catch up, so the gap is limited.
    unspent = min(unspent + (now - last_frame) / 1000.0, 2.25 * tick_seconds)
    last_frame = now
    trials = state.log.trials
    while unspent >= tick_seconds {
      state.tick()
      extras.follow(state)
      unspent -= tick_seconds
    }

    if state.log.trials > trials and state.log.lines.last() is some(line) {
      shelving.give_score(line)
    }

    @status = status_of(state)
    if @has_gpu == true and @screen is some(canvas) {
      graphics.resize_to_display(canvas)
      scene.draw(state, extras, canvas)
    }
  }
}

// Tells the world all that has happened since the last frame. The order of these steps matters.
fn take_input(edit state: World) {
  // This comes first, or an order would change an old My cup, and save it over another tab's work.
  catch_up_with_other_tabs(edit state)
  pass_on_orders(edit state)

  // This comes after the orders, or a touch that was meant for a removed cup would land on My cup.
  pass_on_shelf_news(edit state)

  // So does this, so that the cup to be shelved is the one that they leave.
  if replace(edit @is_asked_to_save, false) { shelving.ask_to_save(state.shop.own) }

  // The tool can change while the pointer is still, but only once the orders have ended any stroke.
  state.obey(:point(@tool, state.pointer.place))
}

fn catch_up_with_other_tabs(edit state: World) {
  // A tab that the browser had frozen may not have heard another's save.
  if @orders.any(order => order is not :point(..)) {
    autosave.look_again()
    shelving.look_again()
  }

  if autosave.take_news() { state.adopt(autosave.own_cup()) }
}

fn pass_on_orders(edit state: World) {
  for order in replace(edit @orders, []) {
    state.obey(order)
    if order is not :point(..) { autosave_own_cup(state) }
  }
}

// A stroke is saved when it ends, whichever order ends it.
fn autosave_own_cup(state: World) {
  if state.pointer.is_pressed() {
    autosave.note_change(state.shop.own)
  } else {
    autosave.save_change(state.shop.own)
  }
}

fn pass_on_shelf_news(edit state: World) {
  for news in shelving.take_news() {
    match news {
      :renamed(id, name) => state.rename(id, name)
      :removed(id) => state.take_away(id)
    }
  }
}

fn status_of(state: World) -> Status {
  Status {
    cup: state.shop.cup,
    figures: state.room.tally().in_milliliters(),
    stage: state.running?.stage,
    percent_done: state.running.map(now => now.percent_done()) else 0,
    shortfall: state.shortfall?.milliliters,
    question: state.question,
    thrust: state.room.thrust,
    can_undo: state.shop.can_undo(),
    can_redo: state.shop.can_redo(),
    log: state.log,
  }
}
