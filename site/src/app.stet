import ./game
import ./stage { Stage }

view Page() {
  <main class="dark">
    <header><h1>"The Glowworm Ceiling"</h1><p>"Night {game.cave.night()}"</p></header>
    <Stage/>
  </main>
}
