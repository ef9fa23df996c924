// The canvas, and the loop that moves the game on and draws it.
import browser
import page
import ./drawing/rect { Rect }
import ./drawing/scene { Scene }
import ./hold { hold_swell_on }
import ./play
import ./rules/point { origin, point }

// A hidden tab gets no frames, so a long gap counts as a short one.
const longest_frame_ms = 260.0

pub view Picture() {
  <canvas
    role="img"
    aria-label="A cold sea with {play.session.sea().plates.size.with_noun("plate", "plates")} of ice"
    on.mount={
      hold_swell_on(element)
      await animate(element)
    }
  ></canvas>
}

fn animate(canvas: HTMLCanvasElement) {
  pen = canvas.get_context("2d") else return
  var last_frame = await Window.next_frame()
  var scene = Scene(open_frame(), play.session), attempt = play.attempt
  loop {
    now = await Window.next_frame()
    seconds = (now - last_frame).clamp(0.0, longest_frame_ms) / 1000.0
    last_frame = now
    if attempt != play.attempt {
      (scene, attempt) = (Scene(open_frame(), play.session), play.attempt)
    }

    events = play.advance(seconds)
    scene.advance(open_frame(), play.session, events, seconds, play.lag)

    // Those ticks may have changed the hint, and so its size.
    await next_draw()
    scene.draw(pen, fit_to_screen(canvas, pen), controls(), play.session, play.lag)
  }
}

// The canvas fills the window, and the layout leaves an empty element where the ice should be.
fn open_frame() -> Rect {
  box = page.rect("#pool") else panic("the page has no pool")
  Rect.between(point(box.x, box.y), point(box.x + box.width, box.y + box.height))
}

// The panel, the toolbar and whatever is in the dock.
fn controls() -> List<Rect> {
  document.query_selector_all("main > aside, main > nav, main > footer > *").map(control => {
    box = control.get_bounding_client_rect()
    Rect.between(point(box.left, box.top), point(box.right, box.bottom))
  })
}

// Gives the canvas the screen's own pixels, and returns what it covers in CSS pixels.
fn fit_to_screen(canvas: HTMLCanvasElement, pen: CanvasRenderingContext2D) -> Rect {
  size = point(F64(canvas.client_width), F64(canvas.client_height))
  density = min(window.device_pixel_ratio, 2.0)
  (width, height) = ((size.x * density).to_int_clamped(1), (size.y * density).to_int_clamped(1))
  if canvas.width != width { canvas.width = width }
  if canvas.height != height { canvas.height = height }
  pen.set_transform(density, 0, 0, density, 0, 0)
  Rect.between(origin, size)
}
