import ./game
import ./rules/nights
import ./stage { Backdrop, Stage }

view Page() {
  <main class="dark">
    <Backdrop/>
    <header>
      <h1>"The Step That Woke You"</h1>
      <p class="night">"Night {game.night} · {nights.title(game.night)}"</p>
    </header>
    <Stage/>
  </main>
}
