// The page's state, and the loop that keeps it moving.
import widgets/toasts
import ./hook { Pluck }
import ./lens { Lens }
import ./logbook { Logbook }
import ./motion { Vector }
import ./roost { line_length }
import ./ship { Sea }
import ./warblers { Warbler }
import ./world { World }

pub var world = World(first_sea(), Random.below(1_000_000))
pub var lens = Lens(@world, :blackburnian)
pub var logbook = Logbook()

pub live poses = @world.poses()
pub live is_lifted = @world.hook.job == :lifting

fn first_sea() -> Sea {
  if Window.matches_media("(prefers-reduced-motion: reduce)") { :calm } else { :swell }
}

task sail {
  var last_frame = await Window.next_frame()
  loop {
    now = await Window.next_frame()

    // A hidden tab gets no frames, so a long gap counts as a short one.
    advance(min(now - last_frame, 100.0) / 1000.0)
    last_frame = now
  }
}

fn advance(seconds: F64) {
  news = @world.advance(seconds)
  @lens.follow(@world)
  for feat in @logbook.note(news, @world.seconds, @world.flock) {
    toasts.show(feat.praise, kind: :success)
  }
}

pub fn set_sea(sea: Sea) { @world.set_sea(sea) }

pub fn set_tension(tension: Int) { @world.set_tension(tension.clamp(0, 100)) }

pub fn pluck(strength: Pluck) { @world.pluck(line_length / 2, strength) }

pub fn watch(warbler: Warbler) {
  if warbler != @lens.warbler { @lens = Lens(@world, warbler) }
}

// A tap on a bird turns the binoculars on it, and one anywhere else plucks the line.
pub fn tap(point: Vector) {
  if @world.bird_at(point) is some(warbler) {
    watch(warbler)
  } else {
    @world.pluck(@world.rope.spot_at(point.x), :soft)
  }
}

pub fn lift_or_lower() {
  if @is_lifted { @world.lower() } else { @world.lift(line_length / 2) }
}

pub fn drag(x: F64, distance: F64) { @world.drag(x, distance) }

pub fn let_go() { @world.let_go() }

pub fn lower() { @world.lower() }
