// The drawings that photographs are made from. Each is turned into pixels once, since a browser
// would otherwise draw its SVG afresh for every strip.
import browser

pub data Artwork { harbor: OffscreenCanvas, parlor: OffscreenCanvas }

pub var artwork: Artwork? = none
pub var has_failed = false

task load_artwork {
  @artwork = Artwork {
    harbor: await load("/harbor.svg"),
    parlor: await load("/parlor.svg"),
  } catch _ {
    @has_failed = true
    return
  }
}

fn load(address: Resource) -> OffscreenCanvas {
  image = document.create_element("img")
  image.src = address
  await image.decode()
  pixels = OffscreenCanvas(image.natural_width, image.natural_height)
  pixels.get_context("2d")?.draw_image(image, 0, 0)
  pixels
}
