// The person's pointer, and what each tool does under it.
import shading { Vec2 }
import ./cabin { Cabin }
import ./design
import ./vessel { Brush, Stroke }
import ./workshop { Workshop }

pub table Tool | title: Str | hint: Str {
  squeeze      | "Squeeze"  | "Hold to squeeze in a drink"
  blow         | "Blow"     | "Drag to blow the drink along"
  wall         | "Wall"     | "Drag to draw a bare wall"
  loving       | "Loving"   | "Paint a wall so that water clings to it"
  shedding     | "Shedding" | "Paint a wall so that water balls up on it"
  eraser       | "Erase"    | "Drag to rub out walls"
  lip          | "Lip"      | "Place the spot that's sipped from"
}

table brush_of(tool: Tool) -> Brush? {
  :wall     => Brush.wall
  :loving   => Brush.paint(:loving)
  :shedding => Brush.paint(:shedding)
  :eraser   => Brush.eraser
  else      => none
}

pub fn Tool.changes_the_cup(self) -> Bool { self is not :squeeze | :blow }

// How far from the pointer the tool has an effect.
pub fn Tool.reach(self) -> F32 {
  if brush_of(self) is some(brush) { return vessel.radius(brush) }
  if self == :blow { cabin.puff_radius } else { cabin.lip_radius }
}

// `place` is none while the pointer is outside the picture. `pen` is none unless it's pressed, and
// trails behind it, which smooths out a shaky line.
pub type Hand {
  pub readonly tool: Tool = :squeeze,
  pub readonly place: Vec2? = none,
  pen: Vec2? = none,
}

pub fn Hand.new() -> Hand { Hand {} }

pub fn Hand.is_using(self, tool: Tool) -> Bool { @tool == tool and @is_pressed() }

pub fn Hand.is_pressed(self) -> Bool { @pen is not none }

// The tool can't change in the middle of a stroke.
pub fn Hand.move(edit self, tool: Tool, place: Vec2?) {
  if not @is_pressed() { @tool = tool }
  if place is not none or not @is_pressed() { @place = place }
}

pub fn Hand.press(edit self, edit room: Cabin, edit shop: Workshop) {
  place = @place else return
  @pen = place
  if @tool.changes_the_cup() {
    shop.begin_change()

    // A fresh copy of another cup doesn't know yet where the person last squeezed.
    shop.move_spout(room.spout)
  }

  @pull_pen(place, edit room, edit shop)
}

pub fn Hand.tick(edit self, edit room: Cabin, edit shop: Workshop) {
  (some(pen), some(place)) = (@pen, @place) else return
  is_drawing = brush_of(@tool) is not none
  if is_drawing and (place - pen).length() < 2 { return }
  @pull_pen(pen.mix(place, if is_drawing { 0.5 } else { 0.25 }), edit room, edit shop)
}

pub fn Hand.release(edit self, edit room: Cabin, edit shop: Workshop) {
  if @place is some(place) { @pull_pen(place, edit room, edit shop) }
  @pen = none
}

// The wind that the person is blowing, in cells a second.
pub fn Hand.wind(self) -> Vec2 {
  (some(pen), some(place)) = (@pen, @place) else return Vec2.zero()
  if @tool != :blow { return Vec2.zero() }
  (place - pen).normalize_or_zero() * min((place - pen).length() * 30, 110)
}

fn Hand.pull_pen(edit self, end: Vec2, edit room: Cabin, edit shop: Workshop) {
  start = @pen else return
  @pen = end
  if brush_of(@tool) is some(brush) {
    shop.add(Stroke { brush, start, end })
    room.draw([Stroke { brush, start, end }])
  } else if @tool == :blow {
    room.blow(end, @wind())
  } else if @tool == :lip {
    room.lip = design.inside_hull(end)
    shop.move_lip(room.lip)
  } else {
    room.spout = design.inside_hull(end)
    shop.move_spout(room.spout)
    room.squeeze()
  }
}
