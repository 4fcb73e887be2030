// The mystery frame, beside the picture that a healthy camera takes.
import ../darkroom/photograph { Photograph }
import ../model/curtain { strip_count }
import ../model/flash { Band }
import ../model/mystery { Mystery, test_flash_at }
import ../model/shot { Shot }
import ./clues

pub view LightTable(mystery: Mystery) {
  live healthy = mystery.healthy_shot()
  live marks: Band? = if mystery.scene == :parlor {
    flash.band(@healthy.shutter, test_flash_at)
  } else {
    none
  }

  <div class="slides">
    <Slide class="spoiled" title="The mystery frame" shot={mystery.shot()} marks={@marks}/>
    <Slide class="healthy" title="From a healthy camera" shot={@healthy} marks={@marks}/>
  </div>
}

// The marks show where a healthy camera's band of light begins and ends.
view Slide(title: Str, shot: Shot, marks: Band?, ...figure) {
  <figure ...>
    <figcaption class="legend">{title}</figcaption>
    <div class="picture">
      <Photograph shot={shot} moment={shot.ends_at()} label="{title}: {clues.describe(shot)}"/>
      if marks is some(band) {
        <div
          class="marks"
          style.top="{percent(band.behind_first)}%"
          style.bottom="{percent(band.behind_second)}%"
        ></div>
      }
    </div>
  </figure>
}

fn percent(strips: Int) -> F64 { 100.0 * F64(strips) / F64(strip_count) }
