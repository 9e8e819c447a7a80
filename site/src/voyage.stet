// The page's state, and the loop that keeps it moving.
import ./ship { Sea }
import ./world { World }

pub var world = World(first_sea(), Random.below(1_000_000))
pub live poses = @world.poses()

fn first_sea() -> Sea {
  if Window.matches_media("(prefers-reduced-motion: reduce)") { :calm } else { :swell }
}

task sail {
  var last_frame = await Window.next_frame()
  loop {
    now = await Window.next_frame()

    // A hidden tab gets no frames, so a long gap counts as a short one.
    @world.advance(min(now - last_frame, 100.0) / 1000.0)
    last_frame = now
  }
}

pub fn set_sea(sea: Sea) { @world.set_sea(sea) }

pub fn set_tension(tension: Int) { @world.set_tension(tension.clamp(0, 100)) }
