// The look of the drink: a lens that bends what's behind it, with a bright rim and glints.
import graphics { Texture }
import shading { Camera2d, Rgb, Rgba, Vec2, Vec3, rgb, saturate, smoothstep, vec2, vec3 }
import ./fields { Fields }
import ./shapes { cabin_size, cover, ruled, sample_cells }

// The surface is drawn where cells are this full.
const surface_level: F32 = 0.24

const stranded_color = rgb(0.04, 0.27, 0.95)
const at_lip_color = rgb(0.01, 0.85, 1.15)
const floating_color = rgb(0.3, 0.26, 1.0)

// The drink shades the board below and to the right of it, and focuses light inside that shadow.
pub fn cast_on(board: Rgb, at: Vec2, fields: Fields) -> Rgb {
  swell = fields.swell.sample((at - vec2(2.2, 3.2)) / cabin_size).r
  board * (1 - 0.45 * smoothstep(0.1, 0.45, swell))
    + at_lip_color * (0.07 * smoothstep(0.45, 0.95, swell))
}

// `cell` is the texture of cells, read at this place. `behind` is a picture of what's behind the
// drink, as `camera` sees it.
pub fn lay_over(
  color: Rgb,
  at: Vec2,
  cell: Rgba,
  fields: Fields,
  behind: Texture,
  camera: Camera2d,
  pixel_size: F32,
) -> Rgb {
  level = cell.r
  if level < 0.1 { return color }
  steepness = vec2(
    sample_cells(fields.cells, at + vec2(0.4, 0)).r - level,
    sample_cells(fields.cells, at + vec2(0, 0.4)).r - level,
  ) / 0.4
  coverage = cover((surface_level - level) / max(steepness.length(), 0.03), pixel_size)

  swell = sample_cells(fields.swell, at)
  edge = smoothstep(0.85, surface_level, level)
  tilt = swell.gb() * -9 - steepness.normalize_or_zero() * (edge * edge * 1.6)
  normal = Vec3.of(tilt, 1).normalize_or_zero()
  seen = behind.sample((at + swell.gb() * 34 - camera.top_left) / camera.size).rgb()
  color.mix(shade(seen, normal, swell.r, color_of(cell.a / level)), coverage)
}

// Half a cell to the right, the distance from an upright wall has changed by 0.5, from a diagonal
// one by 0.35, and from a level one by nothing. Beads are spaced down a wall that's steeper than
// this, and across any other. It's a little past the diagonal, so a wall at that slant keeps to one
// way.
const upright_rise: F32 = 0.38

// A film lines the wall's surface, and is drawn under both the wall and any deeper drink. `cell`
// and `film` are those textures, read at this place.
pub fn lay_film(
  color: Rgb,
  at: Vec2,
  cell: Rgba,
  film: Rgba,
  fields: Fields,
  pixel_size: F32,
) -> Rgb {
  if film.r < 0.1 { return color }
  rise = sample_cells(fields.cells, at + vec2(0.5, 0)).g - cell.g
  along_wall = if rise.abs() > upright_rise { at.y } else { at.x }
  color.mix(color_of_film(film), cover(from_film(along_wall, cell.g, film.r, film.g), pixel_size))
}

// The distance from a film's surface, at a place that's this far along a wall, and this far from
// it. A wall that's only damp has beads on it, so that it doesn't seem to link one drink to
// another.
pub fn from_film(along: F32, away: F32, damp: F32, wet: F32) -> F32 {
  min(away - 0.9 * wet, vec2(ruled(along, 2.4), away).length() - 0.8 * damp)
}

// Drink that's inside a wall shows through the glass.
pub fn lay_through_wall(color: Rgb, film: Rgba) -> Rgb {
  if film.b < 0.3 { return color }
  color.mix(color_of_film(film), 0.9 * smoothstep(0.3, 0.45, film.b))
}

fn color_of_film(film: Rgba) -> Rgb { color_of(film.a / (film.r + film.b)) * 0.8 }

fn color_of(tint: F32) -> Rgb {
  stranded_color.mix(at_lip_color, saturate(tint)).mix(floating_color, saturate(-tint))
}

fn shade(seen: Rgb, normal: Vec3, thickness: F32, tint: Rgb) -> Rgb {
  lamp = vec3(-0.42, -0.55, 0.72)

  // Light that enters on the lamp's side gathers on the far one.
  gathered = saturate(normal.xy().dot(vec2(0.6, 0.8))).powi(2)

  // Bright things behind it would be blinding if they were lifted as much as the dark board is.
  lifted = seen * 4 / (1 + 4 * max(seen.r, max(seen.g, seen.b)))
  body = lifted * tint.mix(shading.white, 0.45) + tint * (0.26 - 0.16 * thickness + 1.1 * gathered)
  rim = (tint + rgb(0.35, 0.5, 0.4)) * (1 - normal.z).powi(3) * 2.2
  glint =
    smoothstep(0.975, 0.992, normal.dot(lamp)) * 0.9 + saturate(normal.dot(lamp)).powi(14) * 0.12
  body + rim + shading.gray(glint)
}
