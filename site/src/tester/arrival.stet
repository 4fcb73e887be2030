// The link that the page was opened with, and what becomes of it as its camera is changed.
import router
import ../model/camera { Camera }
import ../model/dial { Speed }
import ../model/link { query_of, read_link }
import ../model/shutter { Curtain, Delay }

// This is read just once, since the address changes later.
var link = read_link(query_of(router.url))

// These are what the tester starts with, whether or not there's a link.
pub live opening_camera = @link.camera()
pub const opening_delay: Delay = Speed.thousandth.delay

// A damaged link opens the factory camera, which a customer could take for her own. A name or a
// speed doesn't make it hers, but once a spring has been changed, the springs are set on purpose.
pub view DamageNotice(camera: Camera) {
  var is_showing = @link == :damaged
  live has_spring_changed =
    Curtain.all.any(curtain => camera.tension(curtain) != @opening_camera.tension(curtain))

  task dismiss {
    run while @has_spring_changed

    @is_showing = false
  }

  if @is_showing {
    <p class="alert danger" role="alert">"This link is damaged, so this isn't your camera."</p>
  }
}

// This draws nothing. It sees that a link leads to the tester, and can always be opened again.
pub view LinkKeeper(camera: Camera, delay: Delay) {
  // A link that has been cut short has lost its #tester.
  task come_into_view {
    if @link != :absent and router.fragment().is_empty() { Window.scroll_to("tester") }
  }

  // A browser that's sent to the address that it's already at doesn't load the page again, so the
  // link would open whatever the camera had been changed to. Any other parameter prevents that.
  task mark_address {
    run while @link != :absent
      and router.query("changed") is none
      and (camera != @opening_camera or delay != opening_delay)

    router.replace(router.with_current_query("?changed=yes#{router.fragment()}"))
  }
}
