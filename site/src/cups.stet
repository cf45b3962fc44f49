// Cups to start from.
import math { pi }
import shading { Vec2, direction, vec2 }
import ./design { Design }

fn arc(center: Vec2, radius: F32, from: F32, to: F32) -> List<Vec2> {
  List.filled_by(17, k => center + direction(shading.mix(from, to, F32(k) / 16)) * radius)
}

// The same path on the other side of the cabin's middle row.
fn mirrored(path: [Vec2]) -> List<Vec2> { path.map(place => vec2(place.x, 90 - place.y)) }

pub fn teardrop() -> Design {
  var cup = Design { lip: vec2(101, 45), spout: vec2(62, 45) }
  back = arc(vec2(44, 45), 19, pi * 1.1, pi * 1.58)
  taper = [back[16], vec2(101, 40)]
  for path in [back, mirrored(back), taper[..], mirrored(taper)] { cup.trace(:wall, path) }
  for path in [back, mirrored(back)] { cup.trace(:paint(:shedding), path) }
  for path in [taper[..], mirrored(taper)] { cup.trace(:paint(:loving), path) }
  cup
}
