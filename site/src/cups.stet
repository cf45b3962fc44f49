// The cups that can be on show. Each ready-made one shows something about how weightless water
// behaves.
import math { pi }
import shading { Vec2, direction, mix, sin, vec2 }
import ./design { Design }
import ./grid
import ./vessel { Coat }

// A shelved cup's name can change, so it's known by this. No two cups ever have the same one.
pub type ShelfId = Text

pub type Cup =
  | teardrop
  | mug
  | scallop
  | trumpet
  | nautilus
  | waxed
  | straw
  | own
  | shelved(id: ShelfId, name: Text, design: Frozen<Design>)

// In the order of the tour.
pub const ready_made: List<Cup> = [:teardrop, :mug, :scallop, :trumpet, :nautilus, :waxed, :straw]

pub table Cup.title(self) -> Text {
  :teardrop            => "Teardrop"
  :mug                 => "Earth mug"
  :scallop             => "Scallop"
  :trumpet             => "Trumpet"
  :nautilus            => "Nautilus"
  :waxed               => "Waxed cone"
  :straw               => "Painted straw"
  :own                 => "My cup"
  :shelved(_, name, _) => name
}

pub table Cup.lesson(self) -> Text {
  :teardrop            => "A loving taper draws the drink all the way to the lip."
  :mug                 => "Nothing brings the drink to the rim, and nothing keeps it in."
  :scallop             => "A rib down the middle splits one wide taper into two narrow ones."
  :trumpet             => "A taper that points the wrong way pulls the drink from you."
  :nautilus            => "A channel can wind about, so long as it keeps narrowing."
  :waxed               => "With a shedding coat, a taper spits the drink out."
  :straw               => "There's no taper here. The coats alone move the drink along."
  :own                 => "Draw walls, paint them, place the lip, and squeeze in a drink."
  :shelved(_, name, _) => "This is {name}, from your shelf. Changing it makes a copy."
}

pub fn Cup.shelf_id(self) -> ShelfId? {
  if self is :shelved(id, _, _) { id } else { none }
}

// The same cup, which has this name if it's the shelved one that has this id.
pub fn Cup.renamed(self, id: ShelfId, name: Str) -> Cup {
  if self is :shelved(own_id, _, design) and own_id == id {
    :shelved(id, name, design)
  } else {
    self
  }
}

pub fn Cup.design(self) -> Design {
  match self {
    :teardrop => teardrop()
    :mug => mug()
    :scallop => scallop()
    :trumpet => trumpet()
    :nautilus => nautilus()
    :waxed => waxed()
    :straw => straw()
    :own => blank()
    :shelved(_, _, design) => design.value
  }
}

fn blank() -> Design { Design { lip: vec2(101, 45), spout: vec2(58, 45) } }

fn teardrop() -> Design {
  var cup = blank()
  back = arc(vec2(44, 45), 19, pi * 1.1, pi * 1.58)
  add_both_sides(edit cup, back, :shedding)
  add_both_sides(edit cup, [back[back.size - 1], vec2(101, 40)], :loving)
  cup
}

fn mug() -> Design {
  var cup = Design { lip: vec2(97, 44), spout: vec2(78, 64) }
  bottom = arc(vec2(64, 72), 6, pi, pi / 2) + arc(vec2(92, 72), 6, pi / 2, 0)
  cup.trace(:wall, [vec2(58, 45)] + bottom + [vec2(98, 45)])
  cup.trace(:wall, arc(vec2(56.5, 62), 10, pi * 0.47, pi * 1.53))
  cup
}

fn scallop() -> Design {
  var cup = Design { lip: vec2(101, 45), spout: vec2(81, 45) }
  flare = curve(t => vec2(mix(48, 101, t), 39.5 - 25.5 * (1 - t).pow(1.35)))
  add_both_sides(edit cup, arc(vec2(72, 45), 39.2, pi * 1.05, pi * 1.29), :shedding)
  add_both_sides(edit cup, flare, :loving)
  add_wall(edit cup, [vec2(46, 45), vec2(75, 45)], :loving)
  cup
}

fn trumpet() -> Design {
  var cup = Design { lip: vec2(100, 45), spout: vec2(78, 45) }
  add_both_sides(edit cup, curve(t => vec2(mix(20, 100, t), 40 - 7 * t - 13 * t.powi(4))), :loving)
  cup
}

// The channel winds around a hub, and narrows all the way.
fn nautilus() -> Design {
  var cup = Design { lip: vec2(83, 66.5), spout: vec2(44, 44) }
  hub = vec2(66, 51)
  outer =
    curve(t => hub + direction(mix(-pi * 0.12, -pi * 1.5, t)) * mix(24, 42, sin((1 - t) * 1.9)))
  add_wall(edit cup, outer + [vec2(84, 71.5)], :loving)
  add_wall(edit cup, arc(hub, 10, pi * 0.1, -pi * 1.5) + [vec2(84, 61.5)], :loving)
  cup.trace(:paint(:shedding), outer[..8])
  cup
}

fn waxed() -> Design {
  var cup = Design { lip: vec2(101, 45), spout: vec2(82, 45) }
  add_both_sides(edit cup, [vec2(70, 27), vec2(101, 40)], :shedding)
  cup
}

fn straw() -> Design {
  var cup = Design { lip: vec2(101, 45), spout: vec2(40, 45) }
  add_both_sides(edit cup, [vec2(14, 36), vec2(44, 36)], :shedding)
  add_both_sides(edit cup, [vec2(44, 36), vec2(86, 36)], :bare)
  add_both_sides(edit cup, [vec2(86, 36), vec2(101, 36)], :loving)
  cup
}

fn add_wall(edit cup: Design, path: [Vec2], coat: Coat) {
  cup.trace(:wall, path)
  cup.trace(:paint(coat), path)
}

// Adds a wall, and its mirror image across the cabin's middle row.
fn add_both_sides(edit cup: Design, path: [Vec2], coat: Coat) {
  add_wall(edit cup, path, coat)
  add_wall(edit cup, path.map(place => vec2(place.x, grid.height - place.y)), coat)
}

// The places that `at` gives, from 0.0 to 1.0.
fn curve(at: fn(F32) -> Vec2) -> List<Vec2> { List.filled_by(33, k => at(F32(k) / 32)) }

fn arc(center: Vec2, radius: F32, from: F32, to: F32) -> List<Vec2> {
  curve(t => center + direction(mix(from, to, t)) * radius)
}
