// Distances to simple shapes, which are negative inside them, and ways to paint with those.
import graphics { Texture }
import shading { Rgb, Rgba, Vec2, saturate, vec2 }
import ../grid
import ../sight/smoothing

pub fn circle(at: Vec2, center: Vec2, radius: F32) -> F32 { (at - center).length() - radius }

pub fn capsule(at: Vec2, start: Vec2, end: Vec2, radius: F32) -> F32 {
  grid.way_to_line(at, start, end).length() - radius
}

pub fn rounded_box(at: Vec2, center: Vec2, half_size: Vec2, corner: F32) -> F32 {
  past = (at - center).abs() - half_size + vec2(corner, corner)
  past.max(Vec2.zero()).length() + min(max(past.x, past.y), 0) - corner
}

// How much of a pixel a shape covers, when pixels are `pixel_size` wide.
pub fn cover(distance: F32, pixel_size: F32) -> F32 { saturate(0.5 - distance / pixel_size) }

// The distance to the nearest multiple of `spacing`.
pub fn ruled(position: F32, spacing: F32) -> F32 {
  (shading.modulo(position + spacing / 2, spacing) - spacing / 2).abs()
}

pub const cabin_size = vec2(grid.width, grid.height)

// Reads a texture that has a pixel for each cell. The curve in smoothing.stet joins the cells.
pub fn sample_cells(texture: Texture, at: Vec2) -> Rgba {
  corner = (at - vec2(0.5, 0.5)).map(shading.floor)
  (x, y) = (cubic_taps(at.x - 0.5 - corner.x), cubic_taps(at.y - 0.5 - corner.y))
  top = tap(texture, corner, x.x, y.x).mix(tap(texture, corner, x.y, y.x), x.z)
  bottom = tap(texture, corner, x.x, y.y).mix(tap(texture, corner, x.y, y.y), x.z)
  top.mix(bottom, y.z)
}

fn tap(texture: Texture, corner: Vec2, x: F32, y: F32) -> Rgba {
  texture.sample((corner + vec2(x + 0.5, y + 0.5)) / cabin_size)
}

// A cubic weighs four cells, but a texture blends two in each sample. This gives the offsets of the
// two samples that stand for them, and the weight of the second.
fn cubic_taps(t: F32) -> shading.Vec3 {
  (weights, whole) = (smoothing.weights(t), smoothing.whole)
  (first, second, last) = (weights.first / whole, weights.second / whole, weights.last / whole)
  near = first + second
  shading.vec3(second / near - 1, last / (1 - near) + 1, 1 - near)
}

// A picture that's built up from flat shapes, as seen at one pixel. Its color is premultiplied.
pub data Layers { pixel_size: F32, color: Rgba = shading.transparent }

pub fn Layers.add(edit self, distance: F32, color: Rgb, opacity: F32 = 1) {
  @color = @color.mix(color.opaque(), cover(distance, @pixel_size) * opacity)
}

// Adds a shape with a dark line around it, and a little shade inside that.
pub fn Layers.add_outlined(edit self, distance: F32, color: Rgb) {
  @add(distance - 0.3, color * 0.08)
  @add(distance, color * (0.68 + 0.32 * shading.smoothstep(0, -2.2, distance)))
}
