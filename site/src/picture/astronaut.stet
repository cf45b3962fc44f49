// The look of the astronaut. She's drawn facing left, with the middle of her head at (0, 0).
import shading { Quad, Rgba, Vec2, direction, mix, sin, smoothstep, srgb, vec2 }
import ../scenery/drinker { Pose }
import ./shapes { Layers, capsule, circle, rounded_box }

// To sip, she pushes her lips out to the edge of her face.
fn mouth(pose: Pose) -> Vec2 { vec2(-4.6, 4.4).mix(vec2(-8.8, 4.2), pose.pucker) }

const suit = srgb(0xe9eef7)
const trim = srgb(0x5878b8)
const skin = srgb(0xe2a077)
const hair = srgb(0x8a4430)
const ink = srgb(0x2b1518)

pub fn quad(pose: Pose) -> Quad { Quad.square(pose.mouth + pose.back * 16, 38) }

// Turns a direction in the cabin into one of hers. She's mirrored rather than upside down.
fn in_her_terms(pose: Pose, way: Vec2) -> Vec2 {
  down = pose.back.perpendicular() * (if pose.back.x < -0.1 { -1 } else { 1 })
  vec2(way.dot(pose.back), way.dot(down))
}

pub fn color_at(pose: Pose, place: Vec2, time: F32, pixel_size: F32) -> Rgba {
  at = in_her_terms(pose, place - pose.mouth) + mouth(pose)
  var layers = Layers { pixel_size }

  // Near the floor, she swings her body up behind her.
  swing = sin(time * 0.45) * 0.06 + 0.75 * smoothstep(48, 66, pose.mouth.y)
  add_body(edit layers, at.rotate(direction(swing)), time, pose.alarm)
  add_ponytail(edit layers, at, time, in_her_terms(pose, pose.fall))
  if at.length() < 13 {
    add_head(edit layers, at)
    add_face(edit layers, at, pose, time)
  }

  layers.color
}

// Weightless arms float up in front, and a fright throws them wide.
fn add_body(edit layers: Layers, at: Vec2, time: F32, alarm: F32) {
  sway = sin(time * 0.8) * 0.16
  add_limb(edit layers, at, vec2(10, 10), -0.35 - sway - alarm * 0.5, -0.6, 2.1, skin)
  add_limb(edit layers, at, vec2(13.5, 17), 1.15 + sway, -0.6, 2.6, trim)
  add_limb(edit layers, at, vec2(10.5, 19.5), 1.85 - sway, -0.85, 2.7, trim)
  layers.add_outlined(capsule(at, vec2(6, 11.5), vec2(11.5, 16.5), 5.6), suit)
  badge = (at - vec2(8.6, 14.8)).rotate(direction(0.75))
  layers.add(rounded_box(badge, Vec2.zero(), vec2(2.6, 1.7), 0.6), trim * 0.5)
  layers.add(circle(badge, vec2(-1.1, 0), 0.65), srgb(0xff6b5e))
  layers.add(circle(badge, vec2(1.1, 0), 0.65), srgb(0xffe08a))
  add_limb(edit layers, at, vec2(2.8, 13.4), 2.1 + sway - alarm * 0.7, 0.9, 2.1, skin)
  layers.add_outlined(capsule(at, vec2(-0.5, 9.8), vec2(7, 6), 1.7), trim)
}

// An arm or a leg, which leaves `root` at `angle` and turns by `bend` at its joint.
fn add_limb(
  edit layers: Layers,
  at: Vec2,
  root: Vec2,
  angle: F32,
  bend: F32,
  radius: F32,
  tip_color: shading.Rgb,
) {
  joint = root + direction(angle) * (radius * 2.7)
  end = joint + direction(angle + bend) * (radius * 2)
  layers.add_outlined(circle(at, end + direction(angle + bend) * radius, radius * 0.95), tip_color)
  layers.add_outlined(
    min(capsule(at, root, joint, radius), capsule(at, joint, end, radius * 0.92)),
    suit,
  )
}

fn add_ponytail(edit layers: Layers, at: Vec2, time: F32, fall: Vec2) {
  var joint = vec2(6.5, -7), distance: F32 = 99
  for k in 0..16 {
    along = F32(k) / 15
    drift = direction(-0.75 + sin(time * 1.1 - along * 5) * (0.2 + along * 0.8))
    next = joint + (drift + fall * (along * 5)).normalize_or_zero() * 1.05
    distance = min(distance, capsule(at, joint, next, 0.1 + 2.9 * sin(0.5 + along * 2.6)))
    joint = next
  }

  layers.add_outlined(distance, hair)
  layers.add_outlined(capsule(at, vec2(6.3, -8.9), vec2(8.6, -6.3), 0.9), srgb(0xffd257))
}

fn add_head(edit layers: Layers, at: Vec2) {
  layers.add_outlined(capsule(at, vec2(0, -0.5), vec2(-0.8, 0.8), 8.6), skin)
  hairline = min(circle(at, vec2(-1, 3), 7.6), circle(at, vec2(-6.5, 1.2), 6.6))
  cap = max(max(circle(at, vec2(0.5, -1.2), 9.4), -hairline), at.y - 3.5)
  shine =
    smoothstep(0.9, 0.2, circle(at, vec2(1, -0.5), 8).abs()) * smoothstep(4, -3, at.x + at.y + 7)
  layers.add_outlined(cap, hair * (1 + shine * 0.9))
  layers.add_outlined(circle(at, vec2(6.4, 2.6), 1.5), skin * 1.2)
}

fn add_face(edit layers: Layers, at: Vec2, pose: Pose, time: F32) {
  blush = min(circle(at, vec2(1.4, 3.6), 0.6), circle(at, vec2(-7.8, 3.2), 0))
  layers.add(
    circle(at, vec2(-0.8, 0.8), 8.4),
    srgb(0xf0685e),
    smoothstep(1.6, -0.4, blush) * (0.35 + 0.4 * pose.savor),
  )
  is_shut = pose.savor > 0.4 or shading.modulo(time + 1, 4.3) < 0.13
  gaze = in_her_terms(pose, pose.gaze)
  add_eye(edit layers, at - vec2(-6.4, 0), gaze, pose.alarm, is_shut)
  add_eye(edit layers, at - vec2(-1.2, 0), gaze, pose.alarm, is_shut)
  layers.add(capsule(at, vec2(-4.7, 2.2), vec2(-4.1, 2.3), 0.3), skin * 0.5)
  add_mouth(edit layers, at - mouth(pose), pose, time)
}

fn add_eye(edit layers: Layers, at: Vec2, gaze: Vec2, alarm: F32, is_shut: Bool) {
  brow_y = -2.9 - alarm * 0.6
  layers.add(capsule(at, vec2(-0.9, brow_y), vec2(0.9, brow_y - 0.1), 0.22), hair * 0.4)
  if is_shut {
    layers.add(max(circle(at, vec2(0, 0.7), 1.3).abs() - 0.22, at.y - 0.4), ink)
    return
  }

  white = capsule(at, vec2(0, -0.3), vec2(0, 0.3), 1.45 + alarm * 0.3)
  layers.add(white - 0.14, ink)
  layers.add(white, shading.white)
  layers.add(max(circle(at, gaze * 0.55, 1.05 - alarm * 0.4), white), ink)
  layers.add(circle(at, gaze * 0.55 - vec2(0.35, 0.4), 0.3), shading.white)
}

fn add_mouth(edit layers: Layers, at: Vec2, pose: Pose, time: F32) {
  open = max(pose.pucker, pose.alarm)
  curved = at + vec2(0, (at.x * at.x * 0.2 - 0.5) * pose.mood)
  line = capsule(curved, vec2(-1.7, 0.2), vec2(2, 0.2), 0.24)
  gulp = sin(time * 14) * 0.18 * pose.savor
  distance = mix(line, circle(at, vec2(0, 0.4), 0.85 + pose.alarm * 0.4 + gulp), open)
  layers.add(distance - 0.5 * open, srgb(0xc9484f))
  layers.add(distance, ink)
  if pose.savor > 0.3 {
    ripple = sin(at.x * 2.2 - time * 16) * 0.14
    stream = capsule(at, vec2(-6, 0.2), vec2(0, 0.4), 0.55 - at.x * 0.32 + ripple)
    layers.add(stream, srgb(0xa8e8ff), pose.savor)
    layers.add(stream + 0.3, srgb(0x2f9fe0), pose.savor)
  }
}
