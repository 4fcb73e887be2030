// Paints a photograph as it stands at some moment, a strip at a time.
import browser
import ../model/curtain { Strip, strip_count }
import ../model/frame
import ../model/shot { Shot }
import ./artwork { Artwork }
import ./blur

// These shape the film's answer to too little light, and to too much. It forgives small errors.
const shadow_curve = 1.6
const highlight_curve = 2.2

pub fn develop(pen: CanvasRenderingContext2D, art: Artwork, shot: Shot, moment: Int) {
  // Each strip is shaded by its own light, and nothing is painted over one that the flash has lit.
  claim before expose(_, strip, light) { light == shot.light(strip, moment) }
  claim before fill_strip(_, strip, _) { not shot.has_flashed(strip, moment) }

  // The wheel is painted with this shot's own shutter and speed.
  claim before blur.paint_layer(_, _, shutter, speed, until) {
    shot == Shot { shutter, subject: :track(speed) } and until == moment
  }

  scale = F64(pen.canvas.width) / frame.width
  pen.set_transform(scale, 0, 0, scale, 0, 0)
  paint_scene(pen, art, scale, shot, moment)
  for strip in 0..strip_count {
    if shot.shutter.state(strip, moment) is :waiting | :overlapped {
      // These are striped, to tell them from strips that have had their turn and got no light.
      fill_strip(pen, strip, if strip % 2 == 0 { "#1a1613" } else { "#26201b" })
    } else {
      expose(pen, strip, shot.light(strip, moment))
    }
  }
}

fn paint_scene(pen: CanvasRenderingContext2D, art: Artwork, scale: F64, shot: Shot, moment: Int) {
  backdrop = match shot.subject {
    :harbor => art.harbor
    :parlor(_) => art.parlor
    :track(_) => art.track
  }

  pen.image_smoothing_quality = :high
  pen.draw_image(backdrop, 0, 0, frame.width, frame.height)
  if shot.subject is :track(speed) {
    blur.paint_layer(art, scale, shot.shutter, speed, moment)
    pen.draw_image(art.layer, 0, 0, F64(art.layer.width) / scale, F64(art.layer.height) / scale)
  }
}

// The scene is drawn correctly exposed, and this darkens or bleaches one strip of it.
fn expose(pen: CanvasRenderingContext2D, strip: Strip, light: F64) {
  if light < 1.0 {
    fill_strip(pen, strip, "rgb(0 0 0 / {(1.0 - light).pow(shadow_curve)})")
  } else if light > 1.0 {
    fill_strip(
      pen,
      strip,
      "rgb(255 252 244 / {(1.0 - 1.0 / (light * light)).pow(highlight_curve)})",
    )
  }
}

fn fill_strip(pen: CanvasRenderingContext2D, strip: Strip, color: Str) {
  pen.fill_style = color
  pen.fill_rect(0, frame.top_of(strip), frame.width, frame.strip_height)
}
