// One batch's sorting machine, on a canvas.
import browser
import icons { Icon }
import ./assay { Assay, Verdict }
import ./cabinet
import ./counter { Side }
import ./example { is_example }
import ./loupe { Loupe }
import ./paint/scene { Scene }
import ./wording { stamp_for }

fn heading_of(side: Side) -> Str {
  match side {
    :invented if is_example(counter.invented.batch) => "An invented example"
    :invented => "Invented by the class"
    :drawn => "Drawn by the page"
  }
}

// `twin` is the other side's batch, which the trays need room for too.
pub view Machine(side: Side, assay: Assay, twin: Assay) {
  var canvas: HTMLCanvasElement? = none
  var canvas_width = cabinet.widest

  // This is the place of the coin that's under the loupe.
  var examined: Int? = none

  live scene = {
    width = @canvas_width.clamp(cabinet.narrowest, cabinet.widest)
    tallies = assay.tallies_for(counter.sorting)
    bins = cabinet.lay_out(width, assay.batch, tallies, twin.tallies_for(counter.sorting))
    Scene {
      width,
      batch: assay.batch,
      metal: if side == :invented { :gold } else { :silver },
      tallies,
      bins,
    }
  }

  fn watch(element: HTMLCanvasElement) {
    @canvas = element
    ResizeObserver(_ => @canvas_width = element.get_bounding_client_rect().width).observe(element)
  }

  // A tap sends a mouse move too, and no mouse leave, so the loupe stays once the finger lifts.
  fn examine_at(event: PointerEvent) {
    point = cabinet.Point {
      x: event.x * @scene.width / event.width,
      y: event.y * cabinet.height / event.height,
    }

    @examined = @scene.coin_at(point, counter.run)
  }

  fn examine_next(by: Int) {
    next = @examined.map(place => place + by) else 0
    if 0 <= next < assay.batch.coins.size { @examined = next }
  }

  task put_loupe_away {
    restart on assay.batch

    @examined = none
  }

  task repaint {
    restart on @canvas is none, @canvas_width, @scene, counter.run, @examined

    if @canvas is some(canvas) { show(@scene, @examined, canvas) }
  }

  <section class="machine {side.name}" aria-label={heading_of(side)}>
    <header>
      <h2>
        "{heading_of(side)} "<small>{assay.batch.coins.size.with_noun("coin", "coins")}</small>
      </h2>
      if counter.is_revealed { <VerdictLink side={side} verdict={assay.verdict()}/> }
    </header>
    <canvas
      role="img"
      aria-label="Coins in trays. The ledger has their counts, and the arrow keys go through them."
      tabindex="0"
      on.mount={watch(element)}
      on.mousemove={examine_at(event)}
      on.mouseleave={@examined = none}
      on.blur={@examined = none}
      on.keydown.escape={@examined = none}
      on.keydown.left.prevent={examine_next(-1)}
      on.keydown.right.prevent={examine_next(1)}
    ></canvas>
    <div aria-live="polite">
      if @examined is some(place) { <Loupe batch={assay.batch} place={place}/> }
    </div>
  </section>
}

view VerdictLink(side: Side, verdict: Verdict?) {
  <a class="verdict" href="#card" data-verdict={verdict?.name}>
    if side == :drawn and verdict == :flagged { "False alarm" } else { {stamp_for(verdict)} }
    <Icon name={icons.arrow_down}/>
  </a>
}

// The canvas gets a pixel for each of the screen's, to keep the small digits sharp.
fn show(scene: Scene, examined: Int?, canvas: HTMLCanvasElement) {
  pen = canvas.get_context("2d") else return
  box = canvas.get_bounding_client_rect()
  width = (box.width * window.device_pixel_ratio).round().to_int_clamped(1, 8000)
  height = (box.height * window.device_pixel_ratio).round().to_int_clamped(1, 8000)
  if canvas.width != width { canvas.width = width }
  if canvas.height != height { canvas.height = height }
  pen.set_transform(F64(width) / scene.width, 0, 0, F64(height) / cabinet.height, 0, 0)
  scene.paint(pen, counter.run)
  if examined is some(place) { scene.ring_coin(pen, place) }
}
