// The keyboard's shortcuts, and the dialog that explains the page.
import widgets/dialog
import widgets/shortcuts { Command }
import ./hook { Pluck }
import ./ship { Sea }
import ./sound
import ./voyage
import ./warblers { Warbler }

type Order =
  | pluck(Pluck)
  | pluck_by_bird(Pluck)
  | lift
  | haul(Int)
  | next_sea
  | next_bird
  | feed
  | slow_motion
  | pause
  | sound
  | help

const commands: List<Command<Order>> = [
  Command { id: :pluck(:soft), label: "Pluck softly", keys: "1" },
  Command { id: :pluck(:firm), label: "Pluck firmly", keys: "2" },
  Command { id: :pluck(:hard), label: "Pluck hard", keys: "3" },
  Command { id: :pluck_by_bird(:soft), label: "Softly, by the watched bird", keys: "4" },
  Command { id: :pluck_by_bird(:firm), label: "Firmly, by the watched bird", keys: "5" },
  Command { id: :pluck_by_bird(:hard), label: "Hard, by the watched bird", keys: "6" },
  Command { id: :lift, label: "Lift or lower", keys: "l" },
  Command { id: :haul(5), label: "Tighten", keys: "t" },
  Command { id: :haul(-5), label: "Ease off", keys: "e" },
  Command { id: :next_sea, label: "Change the weather", keys: "w" },
  Command { id: :next_bird, label: "Watch the next bird", keys: "b" },
  Command { id: :feed, label: "Feed the watched bird", keys: "f" },
  Command { id: :slow_motion, label: "Slow motion", keys: "s" },
  Command { id: :pause, label: "Pause", keys: "p" },
  Command { id: :sound, label: "Sound", keys: "m" },
  Command { id: :help, label: "How it works", keys: "?" },
]

var listener = shortcuts.Listener()
var is_help_open = false

pub fn open_help() { @is_help_open = true }

// Holding a key down keeps hauling, but does anything else just once.
pub fn press(event: KeyEvent) {
  order = @listener.press(event, commands) else return
  if not event.repeat or order is :haul(_) { carry_out(order) }
}

fn carry_out(order: Order) {
  match order {
    :pluck(pluck) => voyage.pluck(pluck)
    :pluck_by_bird(pluck) => voyage.pluck_by_watched_bird(pluck)
    :lift => voyage.lift_or_lower()
    :haul(change) => voyage.set_tension(voyage.world.rope.tension + change)
    :next_sea => voyage.set_sea(Sea.all[(Int(voyage.world.ship.sea) + 1) % Sea.all.size])
    :next_bird => voyage.watch(Warbler.all[(Int(voyage.lens.warbler) + 1) % Warbler.all.size])
    :feed => voyage.feed()
    :slow_motion => voyage.toggle_slow_motion()
    :pause => voyage.toggle_pause()
    :sound => sound.toggle()
    :help => open_help()
  }
}

pub view Help() {
  if @is_help_open {
    <dialog.Dialog class="help" aria-label="How it works" on.close={@is_help_open = false}>
      // The focus would otherwise go to the button, and scroll a small screen to the end.
      <h2 tabindex="-1" autofocus>"How it works"</h2>
      <p>
        "Drag anywhere in the picture to pull the line, and let go to pluck it. "
        "Tap a bird to turn the binoculars on it."
      </p>
      <p>
        "Each bird holds its head still while its legs and tail soak up the motion. "
        "Once it runs out of reach, it feels the shaking in full, and past its own tolerance it lets go. "
        "That kicks the line, which may be too much for the next bird."
      </p>
      <p>
        "A bird only comes back to a gap that it fits, so its neighbors may have to shuffle along. "
        "A tight line shakes much harder than a slack one."
      </p>
      <p>
        "A bird gains strength while its head is still, and loses it while it’s out of reach or flying. "
        "Below 20 it’s spent, and puts up with half as much again. From 80 it’s rested, and puts up with a fifth less."
      </p>
      <p>
        "You have a tin of twelve mealworms for the visit. Feed gives one to the bird in the binoculars, and it adds 20 to its strength in four seconds. "
        "A bird only eats while it’s perched with its head still, and holds its mealworm until then."
      </p>
      <p>
        "A rested bird that lets go flies on for good, and fifteen seconds later a spent newcomer takes its place. "
        "Try to see one of each kind off."
      </p>
      <p>
        "A feat counts only if it’s decided while you’re handling the line, or within five seconds after. "
        "That means having the boathook on it, or changing its tension."
      </p>
      <shortcuts.Sheet commands={commands}/>
      <footer><button on.click={@is_help_open = false}>"Back on deck"</button></footer>
    </dialog.Dialog>
  }
}
