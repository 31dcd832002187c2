// A scrap as the machines meet it. Nothing here says what it's made of.
import shading { Vec2, direction }

// `sail` is the area that catches the air, for each gram. `magnetism` and `conductivity` are
// averages over the whole weight, so a scrap that's stuck to something responds more weakly.
pub data Properties { sail: F32 = 0, magnetism: F32 = 0, conductivity: F32 = 0 }

// Scraps don't collide with each other. To heap them on a belt, each rides `perch` above it.
pub data Body {
  at: Vec2 = Vec2.zero(),
  velocity: Vec2 = Vec2.zero(),
  angle: F32 = 0,
  spin: F32 = 0,
  perch: F32 = 0.5,
}

// A fragment leaves a little to one side, and spins the other way.
pub fn Body.flung(self) -> Body {
  Body { ..self, velocity: @velocity + direction(@angle) * 1.5, spin: 6 - @spin }
}
