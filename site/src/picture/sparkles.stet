// The look of bubbles and dust. Both are added as light.
import shading { Quad, Rgba, Vec2, exp, rgb, saturate, smoothstep, vec2 }
import ../scenery/specks { Speck }
import ./shapes { capsule, cover }

pub fn bubble_quad(bubble: Speck) -> Quad { Quad.square(bubble.place, bubble.radius + 0.3) }

pub fn bubble_color(bubble: Speck, at: Vec2, pixel_size: F32) -> Rgba {
  offset = (at - bubble.place) / bubble.radius
  skin = smoothstep(0.4, 1, offset.length()) * 0.4
  glint = exp(-(offset + vec2(0.35, 0.35)).length_squared() * 12)
  inside = cover((offset.length() - 1) * bubble.radius, pixel_size)
  rgb(0.6, 0.9, 1).with_alpha(saturate(skin + glint) * inside * bubble.opacity)
}

// Fast dust is drawn as a streak.
fn tail(mote: Speck) -> Vec2 { mote.place - mote.velocity * 0.07 }

pub fn mote_quad(mote: Speck) -> Quad { Quad.stroke(tail(mote), mote.place, mote.radius + 0.3) }

pub fn mote_color(mote: Speck, at: Vec2, pixel_size: F32) -> Rgba {
  distance = capsule(at, tail(mote), mote.place, mote.radius * 0.7)
  rgb(0.7, 0.75, 0.9).with_alpha(cover(distance, pixel_size * 1.5) * 0.13 * mote.opacity)
}
