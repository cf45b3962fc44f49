// The look of the things in front of the cup: the pouch, and the rings that mark places.
import shading { Quad, Rgb, Rgba, Vec2, direction, sin, smoothstep, srgb, vec2 }
import ../cabin
import ../hand { Tool }
import ../scenery/pouch { Pouch }
import ../world { World }
import ./shapes { Layers, capsule, circle, cover, rounded_box }
import ./walls

pub fn pouch_quad(bag: Pouch) -> Quad {
  Quad.rectangle(bag.nozzle + direction(bag.angle) * 13, vec2(29, 12), bag.angle)
}

// x runs from the nozzle up the straw.
pub fn pouch_color(bag: Pouch, place: Vec2, time: F32, pixel_size: F32) -> Rgba {
  at = (place - bag.nozzle).rotate(direction(-bag.angle))
  var layers = Layers { pixel_size }
  layers.add(capsule(at, Vec2.zero(), vec2(12, 0), 0.65), srgb(0xdfe8f5), 0.85)
  flowing = bag.pinch * (0.75 + 0.25 * sin(at.x * 2 + time * 20))
  layers.add(
    capsule(at, Vec2.zero(), vec2(12, 0), 0.36),
    srgb(0x33415e).mix(srgb(0x4cc4ff), flowing),
  )

  waist = bag.pinch * (1.1 + 0.25 * sin(time * 9)) * smoothstep(6, 0, (at.x - 19.5).abs())
  pinched = vec2(at.x, at.y * (1 + waist * 0.25))
  sheen = 0.8 + 0.25 * sin(pinched.y * 1.1 + sin(at.x * 0.7) * 0.8)
  crimp = if at.x > 24.2 { 0.75 + 0.25 * sin(at.y * 7) } else { sheen }
  layers.add_outlined(rounded_box(pinched, vec2(19, 0), vec2(7, 4.8), 1.1), srgb(0xd5dceb) * crimp)
  layers.add(rounded_box(pinched, vec2(18.4, 0), vec2(3.7, 3.1), 0.7), srgb(0x1f6fd0))
  layers.add(
    capsule(pinched, vec2(16.2, 0), vec2(19.2, 0), 0) - smoothstep(15.2, 20, at.x) * 1.6,
    shading.white,
  )
  layers.add_outlined(rounded_box(at, vec2(11.4, 0), vec2(1.2, 1.4), 0.4), srgb(0xff6b5e))
  layers.color
}

// `dashes` is 0 for a whole ring.
pub data Ring { center: Vec2, radius: F32, color: Rgba, dashes: F32 = 0 }

const lip_color = srgb(0xff7a90)
const spout_color = srgb(0x4cc4ff)

table tool_color(tool: Tool) -> Rgb {
  :squeeze  => spout_color
  :loving   => walls.loving_color
  :shedding => walls.shedding_color
  :lip      => lip_color
  else      => walls.bare_color
}

// The lip, the spout of the person's own cup, and the reach of their tool.
pub fn rings(state: World, lip_opacity: F32) -> List<Ring> {
  // The pink ring is drawn around just the cells that a sip starts from.
  claim result.first() is some(ring)
    and identical(ring.center, state.room.lip)
    and ring.radius == cabin.lip_radius

  var found: List<Ring> = [
    Ring {
      center: state.room.lip,
      radius: cabin.lip_radius,
      color: lip_color.with_alpha(lip_opacity),
    },
  ]

  if state.shop.cup == :own {
    found.push(Ring {
      center: state.room.spout,
      radius: 2.2,
      color: spout_color.with_alpha(0.7),
      dashes: 6,
    })
  }

  if state.pointer.place is some(center) {
    tool = state.pointer.tool
    dashes: F32 = if tool is :blow | :eraser { 14 } else { 0 }
    found.push(Ring {
      center,
      radius: tool.reach(),
      color: tool_color(tool).with_alpha(0.8),
      dashes,
    })
  }

  found
}

pub fn Ring.quad(self) -> Quad { Quad.square(@center, @radius + 1) }

pub fn Ring.color_at(self, at: Vec2, time: F32, pixel_size: F32) -> Rgba {
  turn = (at.y - @center.y).atan2(at.x - @center.x) + time * 0.4
  dash = smoothstep(-0.5, -0.2, (turn * @dashes).cos())
  line = cover(circle(at, @center, @radius).abs() - 0.24, pixel_size)
  @color.rgb().with_alpha(@color.a * line * dash)
}
