// Draws the world, from back to front.
import browser
import gpu
import graphics { Frame, RenderPass, Texture }
import shading { Camera2d, Rgb, Vec2, vec2 }
import ../scenery/scenery { Scenery }
import ../world { World }
import ./astronaut
import ./fields { Fields }
import ./props
import ./shapes { cabin_size }
import ./sparkles
import ./station
import ./walls
import ./water

// The view that fits the whole cabin in the middle of a picture of this size.
pub fn camera_for(picture_size: Vec2) -> Camera2d {
  size = picture_size * max(cabin_size.x / picture_size.x, cabin_size.y / picture_size.y)
  Camera2d { top_left: (cabin_size - size) / 2, size }
}

// `pixel_size` is in cells, and `time` in seconds.
data View { camera: Camera2d, pixel_size: F32, time: F32 }

pub fn draw(state: World, extras: Scenery, canvas: HTMLCanvasElement) {
  var frame = Frame.new(canvas)
  steady = camera_for(vec2(F32(frame.width), F32(frame.height)))
  camera = Camera2d { ..steady, top_left: steady.top_left - scenery.shake(state) }
  seen = View { camera, pixel_size: camera.size.y / F32(frame.height), time: state.seconds() }
  textures = Fields.of(edit frame, state.room, extras.cell_tints)

  // What's behind the drink is drawn apart, so that the drink can bend it.
  behind = frame.render_to_texture(frame.width, frame.height, shading.transparent, (edit pass) => {
    pass.camera = camera
    draw_background(edit pass, extras, seen)

    // The pouch comes forward only to pour, or it would hide the cup and the drink in its corner.
    if not state.is_pouring() { draw_pouch(edit pass, extras, seen) }
  })

  frame.render_to_screen(shading.black, (edit pass) => {
    pass.camera = camera
    draw_cup_and_drink(edit pass, textures, behind, seen)
    draw_props(edit pass, state, extras, seen)
    if state.is_pouring() { draw_pouch(edit pass, extras, seen) }
  })
}

fn draw_background(edit pass: RenderPass, extras: Scenery, seen: View) {
  fall = extras.fall
  pass.fill(pixel => {
    at = pixel.position_2d()
    station.backdrop(at, seen.time, seen.pixel_size)
      + station.thrust_glow(at, fall, seen.time, seen.pixel_size)
  })

  pass.draw_quads(
    gpu.Buffer.of(extras.dots.motes),
    :add,
    mote => sparkles.mote_quad(mote),
    (pixel, mote) => sparkles.mote_color(mote, pixel.position_2d(), seen.pixel_size),
  )
  pass.draw_quads(
    gpu.Buffer.of([extras.drinker.pose]),
    :premultiplied,
    pose => astronaut.quad(pose),
    (pixel, pose) => astronaut.color_at(pose, pixel.position_2d(), seen.time, seen.pixel_size),
  )
}

fn draw_cup_and_drink(edit pass: RenderPass, textures: Fields, behind: Texture, seen: View) {
  pass.fill(pixel => {
    at = pixel.position_2d()
    cell = shapes.sample_cells(textures.cells, at)
    board = walls.cast_on(water.cast_on(behind.sample(pixel.uv).rgb(), at, textures), at, textures)
    film = textures.films.sample(at / cabin_size)
    damp = water.lay_film(board, at, cell, film, textures, seen.pixel_size)
    wet = water.lay_over(damp, at, cell, textures, behind, seen.camera, seen.pixel_size)
    walled = walls.lay_over(wet, at, cell, textures, seen.pixel_size)
    station.pad(water.lay_through_wall(walled, film), at, seen.pixel_size)
  })
}

fn draw_props(edit pass: RenderPass, state: World, extras: Scenery, seen: View) {
  pass.draw_quads(
    gpu.Buffer.of(extras.dots.bubbles),
    :add,
    bubble => sparkles.bubble_quad(bubble),
    (pixel, bubble) => sparkles.bubble_color(bubble, pixel.position_2d(), seen.pixel_size),
  )
  pass.draw_quads(
    gpu.Buffer.of(props.rings(state, 1 - extras.drinker.pose.pucker)),
    :alpha,
    ring => ring.quad(),
    (pixel, ring) => ring.color_at(pixel.position_2d(), seen.time, seen.pixel_size),
  )
}

fn draw_pouch(edit pass: RenderPass, extras: Scenery, seen: View) {
  pass.draw_quads(
    gpu.Buffer.of([extras.bag]),
    :premultiplied,
    bag => props.pouch_quad(bag),
    (pixel, bag) => props.pouch_color(bag, pixel.position_2d(), seen.time, seen.pixel_size),
  )
}
