// Everything that moves, and the order that it moves in. It knows nothing about the page.
import ./motion { tick }
import ./rope { Rope, Tension }
import ./ship { Sea, Ship, left_eye, right_eye }

const first_tension = 15

pub type World {
  pub readonly seconds: F64 = 0.0,
  pub readonly ship: Ship,
  pub readonly rope: Rope,
  // Time that has passed, and is too short to make a tick.
  spare_seconds: F64 = 0.0,
}

pub fn World.new(sea: Sea) -> World {
  World { ship: Ship(sea), rope: Rope(left_eye, right_eye, first_tension, []) }
}

pub fn World.set_sea(edit self, sea: Sea) { @ship.sea = sea }

pub fn World.set_tension(edit self, tension: Tension) { @rope.tension = tension }

pub fn World.advance(edit self, seconds: F64) {
  @spare_seconds += seconds
  while @spare_seconds >= tick {
    @spare_seconds -= tick
    @step()
  }
}

fn World.step(edit self) {
  @seconds += tick
  @ship.step()
  @rope.step(@ship.carry(left_eye), @ship.carry(right_eye), none)
}
