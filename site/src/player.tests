// Helpers for tests that play with a World directly, with no page.
import math { pi }
import shading { Vec2, direction, vec2 }
import ./cups { Cup }
import ./grid { Side }
import ./hand { Tool }
import ./logbook { Report }
import ./tally { Tally }
import ./world { Order, World }

// ## Doing things

pub fn run(edit state: World, ticks: Int) {
  for _ in 0..ticks { state.tick() }
}

pub fn finish_trial(edit state: World) -> Report {
  while state.running is not none { state.tick() }
  report = reports(state).last() else panic("the trial left no report")
  expect report.drunk + report.held + report.floating == 200
  report
}

pub fn drag(edit state: World, tool: Tool, start: Vec2, end: Vec2, ticks: Int = 10) {
  state.obey(:point(tool, start))
  state.obey(:press)
  for k in 1..=ticks {
    state.obey(:point(tool, start.mix(end, F32(k) / F32(ticks))))
    state.tick()
  }

  state.obey(:release)
}

pub fn draw(edit state: World, tool: Tool, path: [Vec2], ticks: Int = 1) {
  for k in 1..path.size { drag(edit state, tool, path[k - 1], path[k], ticks) }
}

// Unlike `coated_walls`, this goes through the tools, as a person would.
pub fn draw_loving(edit state: World, paths: [List<Vec2>], ticks: Int = 1) {
  for tool in [Tool.wall, :loving] {
    for path in paths { draw(edit state, tool, path, ticks) }
  }
}

pub fn tap(edit state: World, tool: Tool, place: Vec2) {
  drag(edit state, tool, place, place, ticks: 1)
}

// Each is a way to meddle with the cabin, short of emptying it. The tools are used at this place.
pub fn meddlings(place: Vec2) -> List<List<Order>> {
  var orders: List<Order> = [:stop_trial, :sip, :bump, :mop, :undo, :redo, :clear, :thrust(none)]
  for side in Side.all { orders.push(:thrust(side)) }
  orders.map(order => [order]) + Tool.all.map(tool => [:point(tool, place), :press, :release])
}

// ## Looking

pub fn reports(state: World) -> List<Report> { state.log.lines.map(line => line.report) }

pub fn has_wall_at(state: World, x: Int, y: Int) -> Bool {
  not state.room.walls.is_open(grid.cell_at(x, y))
}

pub fn figures(state: World) -> Tally { state.room.tally().in_milliliters() }

// ## Worlds to start from

pub fn blank_world() -> World {
  var state = World()
  state.obey(:choose(:own))
  state
}

// One's own cup has a wall, a step to undo and a step to redo, and the Teardrop is being tried.
pub fn with_hidden_cup() -> World {
  var state = blank_world()
  for y in [70.0, 20.0] { drag(edit state, :wall, vec2(30, F32(y)), vec2(90, F32(y))) }
  for order in [Order.undo, :choose(:teardrop)] { state.obey(order) }
  run(edit state, 10)
  state
}

pub fn small_cone() -> World {
  var state = blank_world()
  draw_loving(edit state, [[vec2(100, 41.5), vec2(65, 33), vec2(65, 57), vec2(100, 48.5)]])
  tap(edit state, :squeeze, vec2(79, 45))
  state
}

const ring_center = vec2(60, 45)

pub fn ring(radius: F32) -> List<Vec2> {
  List.filled_by(33, k => ring_center + direction(F32(k) * pi / 16) * radius)
}

pub fn closed_ring(radius: F32) -> World {
  var state = blank_world()
  draw(edit state, :wall, ring(radius))
  tap(edit state, :lip, ring_center)
  tap(edit state, :squeeze, ring_center)
  state
}

pub fn shelved(id: Str, name: Str, like: Cup) -> Cup {
  :shelved(id, name, Frozen.of(like.design()))
}
