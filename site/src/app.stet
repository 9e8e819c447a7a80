import ./controls { Controls }
import ./stage { Stage }
import ./voyage

view Page() {
  <main class="dark sea-{voyage.world.ship.sea.name}">
    <header>
      <h1>"Warblers on a Ship’s Line"</h1>
    </header>
    <Stage/>
    <Controls/>
  </main>
}
