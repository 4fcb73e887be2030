// The one view that shows a picture, whether it's for a lesson or a mystery.
import browser
import ../model/curtain { strip_count }
import ../model/shot { Shot }
import ./artwork
import ./develop { develop }

// A browser has usually restarted its graphics within a second or so.
const longest_restart = 5s

// Each strip is a whole number of pixels high, so that no seams show between them.
pub view Photograph(shot: Shot, moment: Int, label: Str, strip_pixels: Int = 8) {
  // There's none while the browser has taken this canvas away.
  var pen: CanvasRenderingContext2D? = none
  var has_given_up = false
  live is_lost = @pen is none or artwork.is_lost

  // A blank canvas is never shown, since it would pass for film that got no light.
  live is_paintable = @pen is not none and artwork.artwork is not none

  claim before develop(_, _, painted, until) { painted == shot and until == moment }

  task paint {
    restart on shot, moment, @pen, artwork.artwork

    if @pen is some(pen) and artwork.artwork is some(art) { develop(pen, art, shot, moment) }
  }

  // A download may take as long as it likes, but a canvas that's lost may never come back.
  task give_up {
    restart on @is_lost

    @has_given_up = false
    if @is_lost {
      await sleep(longest_restart)
      @has_given_up = true
    }
  }

  fn keep_pen(canvas: HTMLCanvasElement) {
    @pen = canvas.get_context("2d")
    canvas.on_contextlost(_ => @pen = none)
    canvas.on_contextrestored(_ => @pen = canvas.get_context("2d"))
  }

  <canvas
    width={strip_count * strip_pixels * 3 / 2}
    height={strip_count * strip_pixels}
    role="img"
    aria-label={label}
    hidden={not @is_paintable}
    on.mount={keep_pen(element)}
  ></canvas>
  if not @is_paintable {
    <p class="missing">
      if artwork.has_failed or @has_given_up {
        "The picture didn’t load. Please reload the page."
      } else {
        "Loading…"
      }
    </p>
  }
}
