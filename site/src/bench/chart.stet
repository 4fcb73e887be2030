// The race as a graph, which can be dragged to move through time. Its units are the model's own:
// microseconds across, and strips down from the top of the film.
import browser
import icons { Icon }
import ../model/curtain { Strip, strip_count, top_strip }
import ../model/flash
import ../model/shot { Shot }
import ./playback { playback }
import ./touch { finger }

pub view Chart(shot: Shot, strip: Strip, player: playback) {
  live pointer = finger()

  live end = shot.ends_at()
  live uncovering = points(List.filled_by(strip_count, each => shot.shutter.uncovered_at(each)))
  live covering = points(List.filled_by(strip_count, each => shot.shutter.covered_at(each)))

  // A slit that has closed stays closed, so the strips that get light are the lowest ones.
  live lit = shot.shutter.exposures().count(exposure => exposure > 0)

  fn seek_to(event: PointerEvent) {
    player.seek((event.x / event.width * F64(@end)).round().to_int_clamped(0, @end))
  }

  <div class="chart">
    // As in the camera, a curtain that has got to an outer strip is at the film's very edge.
    <svg
      viewBox="0 {middle_of(top_strip)} {@end} {top_strip}"
      preserveAspectRatio="none"
      role="img"
      aria-label="A graph of each curtain’s height against time"
      on.mount={@pointer.watch(element)}
      on.pointerdown={if @pointer.is_dragging(event.id) { seek_to(event) }}
      on.pointermove={if @pointer.is_dragging(event.id) { seek_to(event) }}
      on.pointerup={if @pointer.has_tapped { seek_to(event) }}
    >
      for tick in ticks(@end) { <path class="grid" d="M {tick} 0 V {strip_count}"/> }
      <polygon
        class="slit"
        points={(@uncovering[..@lit] + @covering[..@lit].reversed()).join(" ")}
      />
      if shot.subject is :parlor(_) and flash.safe_window(shot.shutter) is some(window) {
        <rect
          class="safe-window"
          x={window.from}
          width={window.until - window.from}
          height={strip_count}
        />
      }
      <polyline class="first" points={@uncovering.join(" ")}/>
      <polyline class="second" points={@covering.join(" ")}/>
      <rect class="future" x={player.moment} width={@end - player.moment} height={strip_count}/>
      <path class="level" d="M 0 {middle_of(strip)} H {@end}"/>
      if shot.shutter.exposure(strip) > 0 {
        <path
          class="span"
          d="M {shot.shutter.uncovered_at(strip)} {middle_of(strip)} H {shot.shutter.covered_at(strip)}"
        />
      }
      if shot.flash_at() is some(fired) { <path class="fired" d="M {fired} 0 V {strip_count}"/> }
      <path class="now" d="M {player.moment} 0 V {strip_count}"/>
    </svg>
    <div aria-hidden="true">
      <span class="edge top">"top of the film"</span>
      <span class="edge bottom">"bottom"</span>
      if shot.flash_at() is some(fired) {
        <span class="bolt" style.left="{percent(fired, @end)}%"><Icon name={icons.zap}/></span>
      }
      for tick in ticks(@end) {
        <span class="tick" style.left="{percent(tick, @end)}%">"{tick / 1_000} ms"</span>
      }
    </div>
  </div>
}

fn percent(moment: Int, end: Int) -> F64 { 100.0 * F64(moment) / F64(end) }

fn middle_of(strip: Strip) -> F64 { F64(top_strip - strip) + 0.5 }

// One point for each strip, from the bottom up.
fn points(moments: [Int]) -> List<Text> {
  List.filled_by(strip_count, strip => "{moments[strip]},{middle_of(strip)}")
}

fn ticks(end: Int) -> List<Int> {
  step = if end <= 24_000 { 4_000 } else { 8_000 }
  List.filled_by(end / step + 1, index => index * step)
}
