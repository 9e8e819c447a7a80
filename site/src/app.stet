import widgets/toasts
import widgets/tooltips
import ./binoculars { Binoculars }
import ./controls { Controls }
import ./keys
import ./notes { Notes }
import ./pinch
import ./roster { Roster }
import ./stage { Stage }
import ./voyage
import ./world { World }

// No other handler or task lets time pass, which could earn a feat that's never announced.
claim never uses World.advance except [voyage.advance]

// No other handler or task takes from the tin.
claim never uses World.feed except [voyage.feed]

// Nothing else announces a feat, which could do so twice or too soon.
claim never uses voyage.announce except [voyage.advance]
claim never uses toasts.show except [voyage.announce]

view Page() {
  // No control starts the visit over, so the only world is the one that's made as the page loads.
  // This doesn't cover a task at the top of a file, so each of those has to say it too.
  claim never uses World.new except [voyage.world]

  <main
    class="sea-{voyage.world.ship.sea.name}"
    on.keydown={keys.press(event)}
    on.mount={pinch.listen()}
  >
    <header>
      <h1>"Warblers on a Ship’s Line"</h1>
      <p>
        "Twelve tired migrants are resting. Drag the line down and let go."
        <span class="swipe-hint">" Swipe sideways to see them all."</span>
      </p>
    </header>
    <Stage/>
    <Controls/>
    <div class="panels">
      <Binoculars/>
      <Roster/>
      <Notes/>
    </div>
    <keys.Help/>
    <toasts.ToastList/>
    <tooltips.Tooltips/>
  </main>
}
