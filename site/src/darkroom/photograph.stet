// The one view that shows a picture, whether it's for a lesson or a mystery.
import browser
import ../model/curtain { strip_count }
import ../model/shot { Shot }
import ./artwork { Supply }
import ./develop { develop }

// A browser has usually restarted its graphics within a second or so.
const longest_restart = 5s

type State = painted | loading | needs_reload

// Each strip is a whole number of pixels high, so that no seams show between them.
pub view Photograph(shot: Shot, moment: Int, label: Str, strip_pixels: Int = 8) {
  // There's none while the browser has taken this canvas away.
  var pen: CanvasRenderingContext2D? = none
  live supply: Supply = if @pen is none {
    artwork.supply.without_a_canvas()
  } else {
    artwork.supply
  }

  var state = State.loading

  claim before develop(_, _, painted, until) { painted == shot and until == moment }

  task paint {
    restart on shot, moment, @pen, @supply

    if @pen is some(pen) and @supply is :ready(art) { develop(pen, art, shot, moment) }
  }

  // A download may take as long as it likes, but a canvas that's lost may never come back.
  task follow_supply {
    restart on @supply

    match @supply {
      :ready(_) => @state = :painted
      :downloading => @state = :loading
      :failed => @state = :needs_reload
      :interrupted => {
        @state = :loading
        await sleep(longest_restart)
        @state = :needs_reload
      }
    }
  }

  fn keep_pen(canvas: HTMLCanvasElement) {
    @pen = canvas.get_context("2d")
    canvas.on_contextlost(_ => @pen = none)
    canvas.on_contextrestored(_ => @pen = canvas.get_context("2d"))
  }

  // A blank canvas is never shown, since it would pass for film that got no light.
  <canvas
    width={strip_count * strip_pixels * 3 / 2}
    height={strip_count * strip_pixels}
    role="img"
    aria-label={label}
    hidden={@state != :painted}
    on.mount={keep_pen(element)}
  ></canvas>
  match @state {
    :painted => {}
    :loading => <p class="missing">"Loading…"</p>
    :needs_reload => <p class="missing">"The picture didn’t load. Please reload the page."</p>
  }
}
