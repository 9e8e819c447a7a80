// The page's state, and the loop that keeps it moving.
import widgets/toasts
import ./hook { Pluck }
import ./lens { Lens }
import ./logbook { Feat }
import ./news { News }
import ./roost { Spot, line_length }
import ./seating { seats_taken }
import ./ship { Sea }
import ./sound
import ./warblers { Warbler }
import ./world { World }

const middle = line_length / 2
const slow_pace = 0.2

pub var world = World(first_sea(), Random.below(1_000_000))
pub var lens = Lens(@world, seats_taken(@world.flock.roost)[Warbler.all.size / 2].bird)
pub var is_paused = false
pub var is_slow = false

// How far the line was being pulled at the last frame.
var last_pull = 0.0

pub live poses = @world.poses()
pub live is_lifted = @world.hook.job == :lifting

// The logbook starts out empty, so this also needs a visit to start with every bird perched.
tested claim @world.logbook.agrees_with(@world.flock)

fn first_sea() -> Sea {
  if Window.matches_media("(prefers-reduced-motion: reduce)") { :calm } else { :swell }
}

task sail {
  run while not @is_paused

  claim World.new never called

  var last_frame = await Window.next_frame()
  loop {
    now = await Window.next_frame()

    // A hidden tab gets no frames, so a long gap counts as a short one.
    seconds = min(now - last_frame, 100.0) / 1000.0 * if @is_slow { slow_pace } else { 1.0 }
    news = advance(edit @world, seconds)
    @lens.follow(@world)
    make_sounds(news)
    last_frame = now
  }
}

// The world is a parameter, since the prover can't follow a claim about the var.
fn advance(edit world: World, seconds: F64) -> List<News> {
  // Each feat is announced once, in the frame that earns it.
  claim every feat: Feat {
    announce(feat).calls.size
      == Int(world.logbook.feats.has(feat) and not (old world).logbook.feats.has(feat))
  }

  announced = copy world.logbook.feats
  news = world.advance(seconds)
  for feat in world.logbook.feats {
    if not announced.has(feat) { announce(feat) }
  }

  news
}

fn announce(feat: Feat) {
  claim toasts.show.calls.size == 1 and toasts.show(feat.praise) called

  toasts.show(feat.praise, kind: :success)
}

fn make_sounds(news: [News]) {
  for item in news { sound.call(item) }

  // A line that's lowered is let go with no pull left, and makes no sound.
  grip = @world.hook.grip()
  if grip is none and @last_pull > 8.0 { sound.twang(@world.rope.tautness, @last_pull) }
  @last_pull = grip.map(held => held.pull.abs()) else 0.0
}

pub fn toggle_pause() { @is_paused = not @is_paused }

pub fn toggle_slow_motion() { @is_slow = not @is_slow }

pub fn watch(warbler: Warbler) {
  if warbler != @lens.warbler { @lens = Lens(@world, warbler) }
}

// Whoever acts on the world wants to see what comes of it, so acting ends a pause.
fn act(deed: fn()) {
  deed()
  @is_paused = false
}

// A press that would give no mealworm is no act.
pub fn feed() {
  if @world.can_feed(@lens.warbler) {
    act(() => { _ = @world.feed(@lens.warbler) })
  }
}

pub fn set_sea(sea: Sea) { act(() => @world.set_sea(sea)) }

pub fn set_tension(tension: Int) { act(() => @world.set_tension(tension.clamp(0, 100))) }

pub fn pluck(strength: Pluck, spot: Spot = middle) { act(() => @world.pluck(spot, strength)) }

// If the bird is flying, this plucks the line below it. If it has flown on, it plucks the middle.
pub fn pluck_by_watched_bird(strength: Pluck) {
  if @world.flock.bird(@lens.warbler).has_flown_on() {
    pluck(strength)
  } else {
    pluck(strength, spot: @world.rope.spot_at(@world.pose(@lens.warbler).body.x))
  }
}

pub fn lift_or_lower() {
  act(() => if @is_lifted { @world.lower() } else { @world.lift(middle) })
}

pub fn start_drag(x: F64, distance: F64, late: F64) {
  act(() => @world.start_drag(x, distance, late: late))
}

pub fn move_drag(x: F64, distance: F64) { act(() => @world.move_drag(x, distance)) }

// The end of a drag is no new act, so neither of these ends a pause.

pub fn release_drag() { @world.let_go() }

pub fn abandon_drag() { @world.lower() }
