// Copying a link to the camera that's on the tester.
import browser
import icons { Icon }
import ../model/camera { Camera }
import ../model/link { query_for }

// `is_copied` is none until the browser has answered.
data Offer { camera: Camera, address: Text, is_copied: Bool? = none }

pub view CopyLink(camera: Camera) {
  var offer: Offer? = none

  action copy_link() {
    restart if running

    address = "{window.origin}{window.location.pathname}?{query_for(camera)}#tester"
    @offer = Offer { camera, address }
    is_copied = await Clipboard.write(address)
    if edit @offer is some(offer) { offer.is_copied = is_copied }
  }

  // A link is never left showing for an earlier camera.
  task withdraw {
    restart on camera

    if @offer?.camera != camera { @offer = none }
  }

  <div class="sharing">
    <button class="primary" on.click={copy_link()}><Icon name={icons.link}/>"Copy link"</button>
    <p class="outcome" role="status">
      if @offer?.is_copied is some(is_copied) {
        if is_copied { "Copied." } else { "This browser wouldn’t copy it, so copy it from here." }
      }
    </p>
    if @offer is some(offer) { <p class="address">{offer.address}</p> }
  </div>
}
