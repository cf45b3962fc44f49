// Sends the cabin's cells to the GPU, as small textures that the other shaders read.
import gpu
import graphics { Frame, Texture }
import shading { Vec2, exp, rgba, vec2 }
import ../cabin { Cabin }
import ../drink
import ../sight/film
import ../grid
import ../sight/outlines
import ../vessel { Coat }
import ./shapes { cabin_size }

// In `cells`, r is how full of liquid a cell is, g is its distance from a wall, b is its coat, and
// a is r times the liquid's tint. In `swell`, r is the liquid blurred, which stands for its
// thickness, and g and b are its slope. In `films`, r, g and b are how damp, wet and buried
// its film is, and a is r + b times the film's tint.
pub data Fields { cells: Texture, swell: Texture, films: Texture }

table coat_number(coat: Coat) -> F32 {
  :loving   => 1
  :bare     => 0
  :shedding => -1
}

pub fn Fields.of(edit frame: Frame, room: Cabin, cell_tints: [F32]) -> Fields {
  amounts = gpu.Buffer.of(room.liquid.amounts.map(amount => F32(amount) / drink.full))
  outline = outlines.of(room.walls)
  distances = gpu.Buffer.of(outline)
  tints = gpu.Buffer.of(cell_tints)
  coats = gpu.Buffer.of(room.walls.coats.map(coat_number))
  cells = frame.render_to_texture(grid.width, grid.height, shading.transparent, (edit pass) => {
    pass.fill_with_alpha(:replace, pixel => {
      (x, y) = (pixel.column(), pixel.row())
      (level, tint) = liquid_at(amounts.items(), tints.items(), distances.items(), x, y)
      rgba(level, distances.items()[index(x, y)], coats.items()[index(x, y)], tint)
    })
  })

  cell_films = gpu.Buffer.of(film.of(room, outline, cell_tints))
  films = frame.render_to_texture(grid.width, grid.height, shading.transparent, (edit pass) => {
    pass.fill_with_alpha(:replace, pixel => {
      here = cell_films.items()[index(pixel.column(), pixel.row())]
      rgba(here.damp, here.wet, here.buried, (here.damp + here.buried) * here.tint)
    })
  })

  Fields { swell: swell_of(edit frame, cells), cells, films }
}

fn index(x: Int, y: Int) -> Int {
  y.clamp(0, grid.height - 1) * grid.width + x.clamp(0, grid.width - 1)
}

// The share of the room near a cell that liquid fills, and its tint times that. Walls don't count
// as room, so the liquid is drawn right up to them.
pub fn liquid_at(amounts: [F32], tints: [F32], distances: [F32], x: Int, y: Int) -> (F32, F32) {
  var liquid: F32 = 0, tint: F32 = 0, room: F32 = 0
  for down in -1..=1 {
    for across in -1..=1 {
      cell = index(x + across, y + down)
      weight: F32 = if across == 0 and down == 0 { 8 } else { 1 }
      liquid += weight * amounts[cell]
      tint += weight * amounts[cell] * tints[cell]
      room += weight * vessel.air_share(distances[cell])
    }
  }

  whole = max(max(room, liquid), 1)
  (liquid / whole, tint / whole)
}

const swell_radius = 9

fn swell_of(edit frame: Frame, cells: Texture) -> Texture {
  along_rows = frame.render_to_texture(
    grid.width,
    grid.height,
    shading.transparent,
    (edit pass) => {
      pass.fill_with_alpha(:replace, pixel => {
        (blurred, slope) = blur(cells, pixel.uv, vec2(1, 0))
        rgba(blurred.r, slope.r, 0, 0)
      })
    },
  )

  frame.render_to_texture(grid.width, grid.height, shading.transparent, (edit pass) => {
    pass.fill_with_alpha(:replace, pixel => {
      (blurred, slope) = blur(along_rows, pixel.uv, vec2(0, 1))
      rgba(blurred.r, blurred.g, slope.r, 0)
    })
  })
}

// A texture blurred along one axis, and the slope of that.
fn blur(texture: Texture, uv: Vec2, axis: Vec2) -> (shading.Rgba, shading.Rgba) {
  var sum = shading.transparent, slope = shading.transparent
  for step in -swell_radius..=swell_radius {
    offset = F32(step)
    weighted = texture.sample(uv + axis * offset / cabin_size) * (exp(-offset * offset / 26) / 9)
    sum += weighted
    slope += weighted * (offset / 13)
  }

  (sum, slope)
}
