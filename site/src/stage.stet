// The two canvases: the sky that fills the window, and the stair.
import browser
import ./game
import ./paint/scene { Scene }
import ./paint/sky { Sky }
import ./picture
import ./rules/stair { Step }
import ./saving
import ./showing
import ./theater
import ./words

// The stair's canvas has this many pixels to each of the layout's, to stay sharp on a fine screen.
const sharpness = 2

// The sky as far as it has faded toward the weather.
var shown = picture.weather

pub view Backdrop() {
  <canvas
    class="sky"
    width="1440"
    height="900"
    aria-hidden="true"
    on.mount={await run_sky(element)}
  ></canvas>
}

fn run_sky(canvas: HTMLCanvasElement) {
  pen = canvas.get_context("2d") else return
  var last_frame = 0.0
  sky.paint(pen, @shown, 0.0)
  loop {
    now = await Window.next_frame()
    if not theater.wants_calm() {
      // Waking is sudden, and every other change of sky is slow.
      fade_ms = if theater.jolt.running { 40.0 } else { 700.0 }
      @shown = @shown.toward(picture.weather, min((now - last_frame) / fade_ms, 1.0))
      sky.paint(pen, @shown, now / 1000.0)
    } else if @shown != picture.weather {
      @shown = picture.weather
      sky.paint(pen, @shown, 0.0)
    }

    last_frame = now
  }
}

pub view Stage() {
  <div class="stage" tabindex="-1">
    <canvas
      id="stair"
      width="1280"
      height="1520"
      role="img"
      aria-label={words.describe(picture.scene.position, picture.scene.layout.top)}
      on.mount={await run_stair(element)}
    ></canvas>
    for from in game.choices { <Landing from={from}/> }
    if saving.is_unsaved { <p class="unsaved" role="status">"Not saved"</p> }
  </div>
}

// An unseen button that lies over a step and its figures.
view Landing(from: Step) {
  live area = picture.plan.area(from)

  <button
    class="landing plain"
    aria-label="Move {words.move(showing.position, from)}"
    style.left="{@area.left}%"
    style.top="{@area.top}%"
    style.width="{@area.width}%"
    style.height="{@area.height}%"
    on.pointerenter={picture.point_at(from)}
    on.pointerleave={picture.point_at(none)}
    on.focus={picture.point_at(from)}
    on.blur={picture.point_at(none)}
    on.click={game.move(from)}
  ></button>
}

fn run_stair(canvas: HTMLCanvasElement) {
  pen = canvas.get_context("2d") else return
  var painted: (Scene, Sky)? = none
  loop {
    now = await Window.next_frame()
    is_calm = theater.wants_calm()
    if is_calm and painted == (picture.scene, @shown) { continue }
    pen.set_transform(sharpness, 0, 0, sharpness, 0, 0)
    scene.paint(pen, picture.scene, if is_calm { 0.0 } else { now / 1000.0 })
    sky.paint_moon(pen, @shown)
    painted = (picture.scene, @shown)
  }
}
