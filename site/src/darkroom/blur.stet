// Paints the rolling wheel as each strip saw it.
import browser
import ../model/frame
import ../model/shutter { Shutter }
import ../model/wheel { Pose, RoadSpeed, diameter, hub_y, radius }
import ./artwork { Artwork }

// Adding faint copies on a clear layer averages them exactly, which painting one over another
// wouldn't. The layer's top left corner is used, at the given scale.
pub fn paint_layer(art: Artwork, scale: F64, shutter: Shutter, speed: RoadSpeed, moment: Int) {
  pen = art.layer.get_context("2d") else return
  pen.clear_rect(0, 0, art.layer.width, art.layer.height)
  for strip in wheel.lowest_strip..=wheel.highest_strip {
    poses = wheel.poses_seen(shutter, speed, strip, moment)
    if poses.is_empty() { continue }

    pen.save()
    pen.scale(scale, scale)
    pen.begin_path()
    pen.rect(0, frame.top_of(strip), frame.width, frame.strip_height)
    pen.clip()
    pen.global_composite_operation = :lighter
    pen.global_alpha = 1.0 / F64(poses.size)
    for pose in poses { paint_wheel(pen, art, pose) }
    pen.restore()
  }
}

fn paint_wheel(pen: OffscreenCanvasRenderingContext2D, art: Artwork, pose: Pose) {
  pen.save()
  pen.translate(pose.x, hub_y)
  pen.rotate(pose.turn)
  pen.draw_image(art.wheel, -radius, -radius, diameter, diameter)
  pen.restore()
}
