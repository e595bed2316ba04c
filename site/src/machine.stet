// One batch's sorting machine, on a canvas.
import browser
import icons { Icon }
import ./assay { Assay, Verdict }
import ./cabinet
import ./counter { Side }
import ./paint/scene { Scene }
import ./wording { stamp_for }

fn heading_of(side: Side) -> Str {
  match side {
    :invented if counter.invented.coins == counter.example_attempt.coins => "An invented example"
    :invented => "Invented by the class"
    :drawn => "Drawn by the page"
  }
}

// `twin` is the other side's batch, which the trays need room for too.
pub view Machine(side: Side, assay: Assay, twin: Assay) {
  var canvas: HTMLCanvasElement? = none
  var canvas_width = cabinet.widest

  live scene = {
    width = @canvas_width.clamp(cabinet.narrowest, cabinet.widest)
    tallies = assay.tallies_for(counter.sorting)
    bins = cabinet.lay_out(width, tallies, twin.tallies_for(counter.sorting))
    Scene {
      width,
      coins: assay.coins,
      metal: if side == :invented { :gold } else { :silver },
      tallies,
      bins,
    }
  }

  fn watch(element: HTMLCanvasElement) {
    @canvas = element
    ResizeObserver(_ => @canvas_width = element.get_bounding_client_rect().width).observe(element)
  }

  task repaint {
    restart on @canvas is none, @canvas_width, @scene, counter.run

    if @canvas is some(canvas) { show(@scene, canvas) }
  }

  <section class="machine {side.name}" aria-label={heading_of(side)}>
    <header>
      <h2>"{heading_of(side)} "<small>{assay.coins.size.with_noun("coin", "coins")}</small></h2>
      if counter.is_revealed { <VerdictLink side={side} verdict={assay.verdict()}/> }
    </header>
    <canvas
      role="img"
      aria-label="{assay.coins.size} coins in trays"
      on.mount={watch(element)}
    ></canvas>
  </section>
}

view VerdictLink(side: Side, verdict: Verdict?) {
  <a class="verdict" href="#card" data-verdict={verdict?.name}>
    if side == :drawn and verdict == :flagged { "False alarm" } else { {stamp_for(verdict)} }
    <Icon name={icons.arrow_down}/>
  </a>
}

// The canvas gets a pixel for each of the screen's, to keep the small digits sharp.
fn show(scene: Scene, canvas: HTMLCanvasElement) {
  pen = canvas.get_context("2d") else return
  box = canvas.get_bounding_client_rect()
  width = (box.width * window.device_pixel_ratio).round().to_int_clamped(1, 8000)
  height = (box.height * window.device_pixel_ratio).round().to_int_clamped(1, 8000)
  if canvas.width != width { canvas.width = width }
  if canvas.height != height { canvas.height = height }
  pen.set_transform(F64(width) / scene.width, 0, 0, F64(height) / cabinet.height, 0, 0)
  scene.paint(pen, counter.run)
}
