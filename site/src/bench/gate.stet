// The inside of the camera, as the film sees it: two curtains, and the scene in the gap between
// them.
import ../model/curtain { Tension, edge_height, strip_count }
import ../model/flash
import ../model/frame
import ../model/shot { Shot }
import ../model/shutter { Curtain }
import ../model/wheel

// The cloth is larger than the film by this much on every side.
const overlap = 14.0
const cloth_width = frame.width + 2.0 * overlap
const cloth_height = frame.height + 2.0 * overlap

// A curtain is stopped this many strips above the bottom of the film.
const brake = F64(strip_count) + 4.0

pub view Gate(shot: Shot, moment: Int) {
  live shutter = shot.shutter
  live open_strips = flash.band(@shutter, moment).lit

  <svg
    class="gate"
    viewBox="-30 -50 420 324"
    role="img"
    aria-label="The curtains, with {@open_strips} of {strip_count} strips open"
  >
    <rect class="chassis" x="-29" y="-49" width="418" height="322" rx="10"/>
    <Scene shot={shot} moment={moment}/>
    <svg x={-overlap} y={-overlap} width={cloth_width} height={cloth_height}>
      <Cloth curtain={:first} edge={edge_y(@shutter.first_tension, moment)}/>
      <Cloth curtain={:second} edge={edge_y(@shutter.second_tension, moment - @shutter.delay)}/>
    </svg>
    if shot.subject is :track(speed) {
      <Wheel class="ghost-wheel" pose={wheel.pose(@shutter, speed, F64(moment))}/>
    }
    <rect class="film-outline" width={frame.width} height={frame.height}/>
    <Roller y={-overlap - 9.0}/>
    <Roller y={frame.height + overlap}/>
    <Spring curtain={:first} tension={@shutter.first_tension} x={-overlap}/>
    <Spring curtain={:second} tension={@shutter.second_tension} x={frame.width / 2.0 + 10.0}/>
  </svg>
}

// What the lens is looking at, at this moment.
view Scene(shot: Shot, moment: Int) {
  match shot.subject {
    :harbor => <image href="/harbor.svg" width={frame.width} height={frame.height}/>
    :track(speed) => {
      <image href="/track.svg" width={frame.width} height={frame.height}/>
      <Wheel class="wheel" pose={wheel.pose(shot.shutter, speed, F64(moment))}/>
    }
    :parlor(_) => {
      <image href="/parlor.svg" width={frame.width} height={frame.height}/>
      if not shot.is_flashing(moment) {
        <rect class="gloom" width={frame.width} height={frame.height}/>
      }
    }
  }
}

// The outer element cuts the wheel off at the edges of the film.
view Wheel(pose: wheel.Pose, ...svg) {
  <svg width={frame.width} height={frame.height} ...>
    <image
      href="/wheel.svg"
      x={-wheel.radius}
      y={-wheel.radius}
      width={wheel.diameter}
      height={wheel.diameter}
      transform="translate({pose.x.to_fixed(1)} {wheel.hub_y}) rotate({pose.turn.to_degrees().to_fixed(1)})"
    />
  </svg>
}

fn edge_y(tension: Tension, since_release: Int) -> F64 {
  frame.y_at(min(edge_height(tension, since_release), brake))
}

// The first curtain's cloth is above its edge, and the second's is below. On the other side of the
// edge, each has only the two ribbons that tie it to a roller.
view Cloth(curtain: Curtain, edge: F64) {
  live side = if curtain == :first { -1.0 } else { 1.0 }
  live reach = @side * cloth_height
  live ribbon_x = if curtain == :first { 3.0 } else { 9.0 }

  <g class="curtain {curtain.name}" transform="translate(0 {(edge + overlap).to_fixed(1)})">
    <path class="ribbon" d="M {@ribbon_x} 0 v {-@reach} M {cloth_width - @ribbon_x} 0 v {-@reach}"/>
    <path class="cloth" d="M 0 0 h {cloth_width} v {@reach} H 0 Z"/>
    <path class="weave" stroke-width={cloth_width} d="M {cloth_width / 2.0} 0 v {@reach}"/>
    <path class="lath" d="M 0 0 h {cloth_width} v {@side * 4.0} H 0 Z"/>
    <text x={cloth_width / 2.0} y={@side * 24.0 + 4.0}>"{curtain.name} curtain"</text>
  </g>
}

view Roller(y: F64) {
  <rect class="roller" x={-overlap - 6.0} y={y} width={cloth_width + 12.0} height="9" rx="3"/>
  <path class="roller-shine" d="M {-overlap - 3.0} {y + 2.5} h {cloth_width + 6.0}"/>
}

view Spring(curtain: Curtain, tension: Tension, x: F64) {
  <g class="spring {curtain.name}" transform="translate({x} -36)">
    <path d={coil(tension)}/>
    <text x="150" y="4">"{tension}%"</text>
  </g>
}

// A tighter spring is drawn with more turns in the same length.
fn coil(tension: Tension) -> Text {
  turns = tension / 3 - 12
  quarter = (136.0 / F64(4 * turns)).round_to(2)
  "M 0 0 h 5" + " l {quarter} -6 l {2.0 * quarter} 12 l {quarter} -6".repeat(turns) + " h 5"
}
