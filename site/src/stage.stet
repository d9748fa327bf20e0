// The two canvases: the sky that fills the window, and the stair.
import browser
import ./game
import ./paint/scene
import ./paint/sky
import ./rules/stair { Step }
import ./theater
import ./words

// The stair's canvas has this many pixels to each of the layout's, to stay sharp on a fine screen.
const sharpness = 2

pub view Backdrop() {
  <canvas
    class="sky"
    width="1440"
    height="900"
    aria-hidden="true"
    on.mount={await run_sky(element)}
  ></canvas>
}

fn run_sky(canvas: HTMLCanvasElement) {
  pen = canvas.get_context("2d") else return
  var shown = game.weather, last_frame = 0.0
  loop {
    now = await Window.next_frame()

    // Waking is sudden, and every other change of sky is slow.
    fade_ms = if theater.jolt.running { 40.0 } else { 700.0 }
    shown = shown.toward(game.weather, min((now - last_frame) / fade_ms, 1.0))
    last_frame = now
    sky.paint(pen, shown, ambient_seconds(now))
  }
}

pub view Stage() {
  <div class="stage" tabindex="-1">
    <canvas
      id="stair"
      width="1280"
      height="1520"
      role="img"
      aria-label={words.describe(game.scene.position, game.scene.layout.top)}
      on.mount={await run_stair(element)}
    ></canvas>
    for from in game.choices { <Landing from={from}/> }
  </div>
}

// An unseen button that lies over a step and its figures.
view Landing(from: Step) {
  live area = game.plan.area(from)

  <button
    class="landing plain"
    aria-label="Move {words.move(game.position, from)}"
    style.left="{@area.left}%"
    style.top="{@area.top}%"
    style.width="{@area.width}%"
    style.height="{@area.height}%"
    on.pointerenter={game.point_at(from)}
    on.pointerleave={game.point_at(none)}
    on.focus={game.point_at(from)}
    on.blur={game.point_at(none)}
    on.click={game.move(from)}
  ></button>
}

fn run_stair(canvas: HTMLCanvasElement) {
  pen = canvas.get_context("2d") else return
  loop {
    now = await Window.next_frame()
    pen.set_transform(sharpness, 0, 0, sharpness, 0, 0)
    scene.paint(pen, game.scene, ambient_seconds(now))
  }
}

// The clock for swaying, twinkling and drifting, which stands still for those who ask for calm.
fn ambient_seconds(now: F64) -> F64 {
  if theater.wants_calm() { 0.0 } else { now / 1000.0 }
}
