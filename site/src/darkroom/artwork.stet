// The drawings that photographs are made from. Each is turned into pixels ahead of time, since a
// browser would otherwise draw its SVG afresh for every strip.
import browser

pub data Artwork {
  harbor: OffscreenCanvas,
  parlor: OffscreenCanvas,
  track: OffscreenCanvas,
  wheel: OffscreenCanvas,

  // This is scratch space, as large as a scene.
  layer: OffscreenCanvas,
}

// Whether there's artwork to paint from, and if not, why not. It's `interrupted` while a canvas is
// missing, and may yet come back. Once it has `failed`, it never will.
pub type Supply = downloading | ready(Artwork) | interrupted | failed

pub fn Supply.without_a_canvas(self) -> Supply {
  if self is :failed { :failed } else { :interrupted }
}

type NoContext {}

var download = Supply.downloading

// A browser that restarts its graphics takes each canvas away, and gives it back blank.
var canvases_lost = 0

pub live supply = if @canvases_lost > 0 { @download.without_a_canvas() } else { @download }

task start {
  @download = Supply.ready(await load_all()) catch _ { Supply.failed }
}

fn load_all() -> Artwork {
  harbor = await load("/harbor.svg")
  Artwork {
    harbor,
    parlor: await load("/parlor.svg"),
    track: await load("/track.svg"),
    wheel: await load("/wheel.svg"),
    layer: lasting_canvas(harbor.width, harbor.height, none),
  }
}

fn load(address: Resource) -> OffscreenCanvas {
  image = document.create_element("img")
  image.src = address
  await image.decode()
  lasting_canvas(image.natural_width, image.natural_height, image)
}

// Its image is kept, so it can be drawn again without the network.
fn lasting_canvas(width: Int, height: Int, image: HTMLImageElement?) -> OffscreenCanvas {
  canvas = OffscreenCanvas(width, height)
  pen = canvas.get_context("2d") else fail NoContext {}
  if image is some(drawing) { pen.draw_image(drawing, 0, 0) }
  canvas.on_contextlost(_ => @canvases_lost += 1)
  canvas.on_contextrestored(_ => {
    if image is some(drawing) { pen.draw_image(drawing, 0, 0) }
    @canvases_lost -= 1
  })

  canvas
}
