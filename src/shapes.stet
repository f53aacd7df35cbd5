// The shapes of dots and labels, in pixels. geometry.stet has the exact tests on links.
import vectors { Vec2, vec2 }

// A position in pixels.
pub type Spot = Vec2<F64>

pub data Circle { center: Spot, radius: F64 }

// The smallest square that holds it.
pub fn Circle.square(self) -> Rectangle {
  Rectangle { center: @center, half: vec2(@radius, @radius) }
}

pub data Rectangle { center: Spot, half: Spot }

pub fn Rectangle.overlaps(self, other: Rectangle) -> Bool {
  gap = (@center - other.center).abs() - @half - other.half
  gap.x < 0.0 and gap.y < 0.0
}

// From edge to edge.
pub fn Rectangle.distance_to(self, circle: Circle) -> F64 {
  ((@center - circle.center).abs() - @half).max(vec2(0.0, 0.0)).length() - circle.radius
}

pub fn Rectangle.is_crossed_by(self, from: Spot, to: Spot) -> Bool {
  along = to - from
  @overlaps(Rectangle { center: from.mix(to, 0.5), half: along.abs().scale(0.5) })
    and along.cross(@center - from).abs() < along.perpendicular().abs().dot(@half)
}
