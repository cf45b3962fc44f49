// Draws the world, from back to front.
import browser
import gpu
import graphics { Frame }
import shading { Camera2d, Rgb, Vec2, vec2 }
import ../scenery/scenery { Scenery }
import ../world { World }
import ./astronaut
import ./fields { Fields }
import ./shapes { cabin_size }
import ./station
import ./walls
import ./water

// The view that fits the whole cabin in the middle of a picture of this size.
pub fn camera_for(picture_size: Vec2) -> Camera2d {
  size = picture_size * max(cabin_size.x / picture_size.x, cabin_size.y / picture_size.y)
  Camera2d { top_left: (cabin_size - size) / 2, size }
}

pub fn draw(state: World, extras: Scenery, canvas: HTMLCanvasElement) {
  var frame = Frame.new(canvas)
  camera = camera_for(vec2(F32(frame.width), F32(frame.height)))
  (pixel_size, time) = (camera.size.y / F32(frame.height), state.seconds())
  cells = Fields.of(edit frame, state.room)

  behind = frame.render_to_texture(frame.width, frame.height, shading.transparent, (edit pass) => {
    pass.camera = camera
    pass.fill(pixel => station.backdrop(pixel.position_2d(), time, pixel_size))
    pass.draw_quads(
      gpu.Buffer.of([extras.drinker.pose]),
      :premultiplied,
      pose => astronaut.quad(pose),
      (pixel, pose) => astronaut.color_at(pose, pixel.position_2d(), time, pixel_size),
    )
  })

  frame.render_to_screen(shading.black, (edit pass) => {
    pass.camera = camera
    pass.fill(pixel => {
      at = pixel.position_2d()
      cell = shapes.sample_cells(cells.cells, at)
      board = walls.cast_on(water.cast_on(behind.sample(pixel.uv).rgb(), at, cells), at, cells)
      wet = water.lay_over(board, at, cell.r, cells, behind, camera, pixel_size)
      station.pad(walls.lay_over(wet, at, cell, cells, pixel_size), at, pixel_size)
    })
  })
}
