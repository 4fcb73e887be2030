// The one view that shows a picture, whether it's for a lesson or a mystery.
import browser
import ../model/curtain { strip_count }
import ../model/shot { Shot }
import ./artwork
import ./develop { develop }

// Each strip is a whole number of pixels high, so that no seams show between them.
pub view Photograph(shot: Shot, moment: Int, label: Str, strip_pixels: Int = 8) {
  var pen: CanvasRenderingContext2D? = none

  claim before develop(_, _, painted, until) { painted == shot and until == moment }

  task paint {
    restart on shot, moment, @pen, artwork.artwork

    if @pen is some(pen) and artwork.artwork is some(art) { develop(pen, art, shot, moment) }
  }

  if artwork.has_failed {
    <p class="missing">"The picture didn’t load. Please reload the page."</p>
  } else {
    <canvas
      width={strip_count * strip_pixels * 3 / 2}
      height={strip_count * strip_pixels}
      role="img"
      aria-label={label}
      on.mount={@pen = element.get_context("2d")}
    ></canvas>
  }
}
