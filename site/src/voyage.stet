// The page's state, and the loop that keeps it moving.
import ./hook { Pluck }
import ./roost { line_length }
import ./ship { Sea }
import ./world { World }

pub var world = World(first_sea(), Random.below(1_000_000))
pub live poses = @world.poses()
pub live is_lifted = @world.hook.job == :lifting

fn first_sea() -> Sea {
  if Window.matches_media("(prefers-reduced-motion: reduce)") { :calm } else { :swell }
}

task sail {
  var last_frame = await Window.next_frame()
  loop {
    now = await Window.next_frame()

    // A hidden tab gets no frames, so a long gap counts as a short one.
    _ = @world.advance(min(now - last_frame, 100.0) / 1000.0)
    last_frame = now
  }
}

pub fn set_sea(sea: Sea) { @world.set_sea(sea) }

pub fn set_tension(tension: Int) { @world.set_tension(tension.clamp(0, 100)) }

pub fn pluck(strength: Pluck) { @world.pluck(line_length / 2, strength) }

pub fn pluck_at(x: F64) { @world.pluck(@world.rope.spot_at(x), :soft) }

pub fn lift_or_lower() {
  if @is_lifted { @world.lower() } else { @world.lift(line_length / 2) }
}

pub fn drag(x: F64, distance: F64) { @world.drag(x, distance) }

pub fn let_go() { @world.let_go() }

pub fn lower() { @world.lower() }
