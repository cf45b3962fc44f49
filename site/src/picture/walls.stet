// The look of the cup: a glass rod, edged with the color of each side's coat.
import shading { Rgb, Rgba, Vec2, exp, saturate, smoothstep, srgb, vec2 }
import ../sight/smoothing
import ./fields { Fields }
import ./shapes { cabin_size, cover, ruled, sample_cells }

pub const loving_color = srgb(0x3ee6a8)
pub const shedding_color = srgb(0xffa53d)
pub const bare_color = srgb(0xc9d4e6)

pub fn cast_on(board: Rgb, at: Vec2, fields: Fields) -> Rgb {
  board
    * (0.5 + 0.5 * smoothstep(-1.2, 1.8, fields.cells.sample((at - vec2(1.3, 1.9)) / cabin_size).g))
}

// `cell` is the texture of cells, read at this place.
pub fn lay_over(color: Rgb, at: Vec2, cell: Rgba, fields: Fields, pixel_size: F32) -> Rgb {
  distance = cell.g - smoothing.wall_edge
  if distance > pixel_size { return color }
  outward = vec2(
    sample_cells(fields.cells, at + vec2(0.3, 0)).g - cell.g,
    sample_cells(fields.cells, at + vec2(0, 0.3)).g - cell.g,
  ) / 0.3
  facing_lamp = outward.dot(vec2(-0.6, -0.8))

  // The shedding coat is ribbed too, so that the coats differ by more than color.
  ribs = 0.62 + 0.38 * cover(ruled(at.x + at.y * 0.6, 1.5) - 0.45, pixel_size * 1.5)
  coat = bare_color
    .mix(loving_color, smoothstep(0.25, 0.6, cell.b))
    .mix(shedding_color * ribs, smoothstep(-0.25, -0.6, cell.b))
  core = srgb(0x4a5f86) * (0.8 - 0.5 * facing_lamp)
  rod = core.mix(coat * 0.85, cover(-0.85 - distance, pixel_size * 1.5)) * (1 + 0.25 * facing_lamp)
  gleam = exp(-(distance + 1).powi(2) * 30) * saturate(facing_lamp) * 0.6
  color.mix(rod + shading.gray(gleam), cover(distance, pixel_size))
}
