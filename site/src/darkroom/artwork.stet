// The drawings that photographs are made from. Each is turned into pixels once, since a browser
// would otherwise draw its SVG afresh for every strip.
import browser

pub data Artwork {
  harbor: OffscreenCanvas,
  parlor: OffscreenCanvas,
  track: OffscreenCanvas,
  wheel: OffscreenCanvas,

  // This is scratch space, as large as a scene.
  layer: OffscreenCanvas,
}

pub var artwork: Artwork? = none
pub var has_failed = false

task start {
  @artwork = await load_all() catch _ {
    @has_failed = true
    return
  }
}

fn load_all() -> Artwork {
  harbor = await load("/harbor.svg")
  Artwork {
    harbor,
    parlor: await load("/parlor.svg"),
    track: await load("/track.svg"),
    wheel: await load("/wheel.svg"),
    layer: OffscreenCanvas(harbor.width, harbor.height),
  }
}

fn load(address: Resource) -> OffscreenCanvas {
  image = document.create_element("img")
  image.src = address
  await image.decode()
  pixels = OffscreenCanvas(image.natural_width, image.natural_height)
  pixels.get_context("2d")?.draw_image(image, 0, 0)
  pixels
}
