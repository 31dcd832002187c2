// The machines that a visitor places, and the forces round them. They act on a scrap's properties,
// and have no way to ask what it's made of.
import shading { Vec2, direction, smoothstep }
import ./body { Body, Properties }
import ./surfaces { Surface }

pub table Kind | label: Str {
  jet          | "Air jet"
  magnet       | "Magnet"
  rotor        | "Rotor"
  divider      | "Divider"
}

// `degrees` is its aim, clockwise from the right. `power` is a percentage, and sets a divider's
// length.
pub data Machine { kind: Kind, at: Vec2, degrees: Int = 0, power: Int = 50 }

// The same machine in the terms that the physics and the shaders use. `aim` has a length of 1, and
// `strength` is at most 1.
pub data Field { kind: Kind, at: Vec2, aim: Vec2, strength: F32 }

pub const drum_radius: F32 = 3.2
pub const jet_reach: F32 = 62
pub const magnet_reach: F32 = 22
pub const rotor_reach: F32 = 15

const jet_speed = 170
const magnet_pull = 520
const rotor_speed = 130
const rotor_grip = 30
const drum_speed = 34

// It puts the higher of two machines first, and only two that are just alike tie.
pub fn Machine.rank(self) -> (u32, u32, Int, Int, Int) {
  (@at.y.bits(), @at.x.bits(), Int(@kind), @degrees, @power)
}

pub fn Machine.field(self) -> Field {
  aim = direction(F32(@degrees).to_radians())
  Field { kind: @kind, at: @at, aim, strength: F32(@power) / 100 }
}

// The solid part. A jet has none, since it hangs behind the stream.
pub fn Field.surface(self) -> Surface? {
  match @kind {
    :jet => none
    :magnet => Surface {
      from: @at,
      to: @at,
      radius: drum_radius,
      finish: :rubber,
      speed: drum_speed * @turning(),
    }
    :rotor => Surface { from: @at, to: @at, radius: drum_radius }
    :divider => {
      half = @aim * (2 + @strength * 14)
      Surface { from: @at - half, to: @at + half, radius: 0.6 }
    }
  }
}

// 1 if the drum turns clockwise, and otherwise -1. The side that it faces goes down, so a magnet
// carries steel underneath itself, out of its own field, and lets go.
pub fn Field.turning(self) -> F32 {
  if @aim.x >= 0 { 1 } else { -1 }
}

// The acceleration that this machine gives a scrap, apart from any wind that it makes.
pub fn Field.force(self, body: Body, properties: Properties) -> Vec2 {
  match @kind {
    :magnet if properties.magnetism > 0 => @pull_at(body.at) * properties.magnetism
    :rotor if properties.conductivity > 0 => @eddy_force(body) * properties.conductivity
    else => Vec2.zero()
  }
}

// A jet blows a cone of air, which slows as it widens.
pub fn Field.wind_at(self, at: Vec2) -> Vec2 {
  if @kind != :jet { return Vec2.zero() }
  (along, across) = ((at - @at).dot(@aim), (at - @at).cross(@aim).abs())
  if not 0 < along < jet_reach { return Vec2.zero() }
  share = smoothstep(4 + along * 0.25, 0, across) * smoothstep(jet_reach, 0, along)
  @aim * (jet_speed * @strength * share)
}

// A magnet pulls only on the side that it faces.
pub fn Field.pull_at(self, at: Vec2) -> Vec2 {
  distance = max((at - @at).length(), 0.01)
  outward = (at - @at) / distance
  facing = smoothstep(-0.3, 0.4, outward.dot(@aim))
  outward * (-magnet_pull * @strength * facing * smoothstep(magnet_reach, 0, distance))
}

// How strong a rotor's field is here, from 0 to 1.
pub fn Field.eddies_at(self, at: Vec2) -> F32 {
  smoothstep(rotor_reach, drum_radius, (at - @at).length())
}

// A rotor's moving field raises currents in a conductor, which drag it along and push it away.
fn Field.eddy_force(self, body: Body) -> Vec2 {
  sweep = (@aim + (body.at - @at).normalize_or_zero() * 0.15) * (rotor_speed * @strength)
  (sweep - body.velocity) * (rotor_grip * @eddies_at(body.at))
}
