// The inside of the station: a ruled board behind the cup, a window on the Earth, and padding all
// around.
import shading { Rgb, Vec2, Vec3, exp, noise, rgb, saturate, smoothstep, srgb, vec2, vec3 }
import ../vessel
import ./shapes { cabin_size, circle, cover, rounded_box, ruled }

const window_center = vec2(119, 24)
const window_radius: F32 = 17.5
const orbit_seconds: F32 = 140

pub fn backdrop(at: Vec2, time: F32, pixel_size: F32) -> Rgb {
  from_glass = circle(at, window_center, window_radius)
  if from_glass < -pixel_size { return view_outside(at, time) }

  earthshine = rgb(0.02, 0.05, 0.1) * (exp(-from_glass / 14) * daylight(time))
  wall = board(at, pixel_size) * (0.45 + 0.55 * smoothstep(2, 7, from_glass)) + earthshine
  framed = wall.mix(window_frame(at, from_glass, pixel_size), cover(from_glass - 3.2, pixel_size))
  if from_glass > pixel_size { return framed }
  framed.mix(view_outside(at, time), cover(from_glass, pixel_size))
}

// The ruling is there to be bent by the drink, which is how clear liquid shows its shape.
fn board(at: Vec2, pixel_size: F32) -> Rgb {
  lamp = exp(-((at - vec2(60, 40)) / vec2(62, 46)).length_squared())
  fine = cover(min(ruled(at.x, 3), ruled(at.y, 3)) - 0.03, pixel_size)
  bold = cover(min(ruled(at.x + 3, 15), ruled(at.y, 15)) - 0.07, pixel_size)
  srgb(0x0d1526).mix(srgb(0x1d2f4f), lamp) * (1 + fine * 1.1 + bold * 1.3)
}

fn window_frame(at: Vec2, from_glass: F32, pixel_size: F32) -> Rgb {
  outward = (at - window_center).normalize_or_zero()
  bevel = smoothstep(2.3, 3.2, from_glass) - smoothstep(1.1, 0.3, from_glass)
  metal = srgb(0x55637c) * (1 + bevel * outward.dot(vec2(-0.45, -0.65)))
  bolt = vec2(ruled(outward.y.atan2(outward.x), 0.5236) * (window_radius + 1.7), from_glass - 1.7)
  metal.mix(srgb(0x232c3f), cover(bolt.length() - 0.38, pixel_size))
}

fn sun(time: F32) -> Vec3 {
  turn = shading.direction(time / orbit_seconds * 6.2832)
  vec3(-0.8 * turn.y, -0.25 - 0.45 * turn.x, 0.3 + 0.65 * turn.x).normalize_or_zero()
}

fn daylight(time: F32) -> F32 { smoothstep(-0.3, 0.6, sun(time).z) }

fn view_outside(at: Vec2, time: F32) -> Rgb {
  on_globe = (at - window_center - vec2(9, 31)) / 38
  altitude = on_globe.length() - 1
  normal = Vec3.of(on_globe, max(1 - on_globe.length_squared(), 0).sqrt())
  light = normal.dot(sun(time))
  air = rgb(1.0, 0.3, 0.08).mix(rgb(0.2, 0.5, 1.2), smoothstep(-0.05, 0.3, light))
    * (0.03 + smoothstep(-0.3, 0.15, light))
  space = stars(at + vec2(time * 0.25, 0)) + air * exp(-altitude.abs() * 45)
  if altitude > 0 { return space }

  ground = earth(on_globe / (0.55 + normal.z) * 5 + vec2(time * 0.05, time * 0.02), light)
  ground.mix(air, (1 - normal.z).powi(4)).mix(space, smoothstep(-0.006, 0, altitude))
}

fn earth(place: Vec2, light: F32) -> Rgb {
  height = rough(place)
  land = smoothstep(0.53, 0.55, height)
  sea = srgb(0x0c3f8f).mix(srgb(0x1a8fb5), smoothstep(0.46, 0.54, height))
  soil = srgb(0x3f7a3c).mix(srgb(0xc2a468), smoothstep(0.56, 0.68, height))
  clouds = smoothstep(0.5, 0.72, rough(place * 1.5 + vec2(40, height * 2)))
  cities = land * (1 - clouds) * noise(place * 34).powi(7) * noise(place * 5)
    * smoothstep(0.1, -0.1, light)
  sea.mix(soil, land).mix(shading.gray(0.95), clouds) * (
    rgb(0.012, 0.025, 0.07) + shading.gray(smoothstep(-0.1, 0.7, light))
  ) + rgb(2.4, 1.4, 0.4) * cities
}

fn rough(at: Vec2) -> F32 {
  twice = at.rotate(vec2(1.7, 1.2))
  four_times = twice.rotate(vec2(1.7, 1.2))
  noise(at) * 0.5 + noise(twice) * 0.27 + noise(four_times) * 0.15 + noise(four_times * 2.3) * 0.08
}

fn stars(at: Vec2) -> Rgb {
  tile = (at / 2).map(shading.floor)
  chance = vec2(noise(tile * 7), noise(tile * 13))
  offset = at - (tile * 2 + vec2(0.3, 0.3) + chance * 1.4)
  rgb(0.001, 0.002, 0.006)
    + rgb(0.9, 0.95, 1.2) * (exp(-offset.length_squared() * 60) * noise(tile * 29).powi(5))
}

// The distance from the inside of the cabin, where the drink can go. Its corners are square, since
// round ones would hide a way past a wall that ends there.
pub fn from_room(at: Vec2) -> F32 {
  rounded_box(at, cabin_size / 2, cabin_size / 2 - vec2(vessel.hull_cells, vessel.hull_cells), 0)
}

// Lays the quilted padding over whatever is at the cabin's edge.
pub fn pad(inside: Rgb, at: Vec2, pixel_size: F32) -> Rgb {
  depth = from_room(at)
  is_on_end = (at.x - cabin_size.x / 2).abs() - (at.y - cabin_size.y / 2).abs() > 27
  seam = if is_on_end { ruled(at.y, 9) } else { ruled(at.x, 9) }
  plump = saturate(min(seam, min(depth, 2.6 - depth)) / 0.9).sqrt()
  quilt = srgb(0x1a2233).mix(srgb(0x46536e), plump * (1 - 0.35 * at.y / cabin_size.y))
  beyond = srgb(0x090d17)
  shaded = inside * (0.5 + 0.5 * smoothstep(0, -5, depth))
  shaded.mix(quilt, cover(-depth, pixel_size)).mix(beyond, cover(2.6 - depth, pixel_size))
}

// Under thrust, chevrons run across the board in the direction that things fall.
pub fn thrust_glow(at: Vec2, fall: Vec2, time: F32, pixel_size: F32) -> Rgb {
  way = fall.normalize_or_zero()
  (along, across) = ((at - cabin_size / 2).dot(way), ruled((at - cabin_size / 2).cross(way), 30))
  chevron = max(ruled(along + across * 0.7 - time * 9, 22) - 0.7, across - 4)
  floor = exp((along - (cabin_size / 2).dot(way.abs()) + 3) / 3)
  off_window = smoothstep(3, 5, circle(at, window_center, window_radius))
  rgb(1, 0.36, 0.04)
    * (fall.length() * off_window * (cover(chevron, pixel_size) * 0.16 + min(floor, 1) * 0.7))
}
