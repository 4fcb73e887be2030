// Copying a link to the camera that's on the tester.
import browser
import icons { Icon }
import ../model/camera { Camera }
import ../model/link { query_for }

// `is_copied` is none until the browser has answered.
data Offer { camera: Camera, address: Text, is_copied: Bool? = none }

// While an entry is refused, the camera isn't the one that was meant.
pub view CopyLink(camera: Camera, has_refusal: Bool) {
  var offer: Offer? = none
  var has_declined = false

  claim before Clipboard.write(_) { not has_refusal }

  action copy_link() {
    restart if running

    @has_declined = has_refusal
    if has_refusal { return }

    address = "{window.origin}{window.location.pathname}?{query_for(camera)}#tester"
    @offer = Offer { camera, address }
    is_copied = await Clipboard.write(address)
    if edit @offer is some(offer) { offer.is_copied = is_copied }
  }

  // A link is never left showing for an earlier camera, or beside a refusal.
  task withdraw {
    restart on camera, has_refusal

    if has_refusal or @offer?.camera != camera { @offer = none }
    if not has_refusal { @has_declined = false }
  }

  <div class="sharing">
    <button class="primary" on.click={copy_link()}><Icon name={icons.link}/>"Copy link"</button>
    <p class="outcome" role="status">
      if @has_declined {
        <span class="bad">"Not copied. Correct the entry above first."</span>
      } else if @offer?.is_copied is some(is_copied) {
        if is_copied { "Copied." } else { "This browser wouldn’t copy it, so copy it from here." }
      }
    </p>
    if @offer is some(offer) { <p class="address">{offer.address}</p> }
  </div>
}
