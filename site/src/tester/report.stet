// What the tester makes of a camera: its springs, the speeds to use, and a row for each speed.
import fields
import extra/data_table { Column }
import ../model/camera { Camera }
import ../model/curtain { Strip, Tension }
import ../model/dial { Speed }
import ../model/flash { contact_moment }
import ../model/shutter { Curtain, Delay, Shutter }
import ../words

data Row { speed: Speed }

Row is fields.Fields

table Measured | strip: Strip {
  bottom       | 0
  middle       | 47
  top          | 95
}

fn column(field: Str, label: Str) -> Column { data_table.column(field, label, has_data: false) }

// `chosen` is the bench's delay, which only marks a row.
pub view Report(camera: Camera, chosen: Delay, on.choose: Delay) {
  live columns = [column("mark", "Speed")]
    + Measured.all.map(measured => column(measured.name, "Strip {measured.strip + 1}"))
    + [column("daylight", "Daylight"), column("flash", "Flash")]

  live table =
    data_table.table(Speed.all.map(speed => Row { speed }), row => row.speed.name, @columns)

  <div class="report">
    <h3 dir="auto">
      if camera.name.is_blank() { "The report" } else { {camera.name} }
    </h3>
    <div role="status">
      <Condition curtain={:first} tension={camera.first_tension}/>
      <Condition curtain={:second} tension={camera.second_tension}/>
      <p class="advice">{words.speeds_to_use(camera)}</p>
    </div>
    <p class="key">
      "Each exposure is in microseconds, and then in stops from the delay. Choose a row to put the "
      "bench below at that speed."
    </p>
    <data_table.Table table={@table} label="Each marked speed">
      view cell(row, field) {
        if field == "mark" {
          <button
            class="plain row-link"
            aria-current={row.speed.delay == chosen}
            on.click={on.choose(row.speed.delay)}
          >
            {row.speed.mark}
          </button>
        } else {
          <Result shutter={camera.at(row.speed.delay)} field={field}/>
        }
      }
    </data_table.Table>
  </div>
}

view Condition(curtain: Curtain, tension: Tension) {
  <p class="condition">
    "The "<b class={curtain.name}>"{curtain.name} spring"</b>
    " is {words.condition(tension)}, at {tension}%."
  </p>
}

view Result(shutter: Shutter, field: Str) {
  if Measured.from_name(field) is some(measured) {
    exposure = shutter.exposure(measured.strip)
    <span class="figures">
      <span class="time-lit">{words.microseconds(exposure)}</span>" "
      <span class="stops">{words.stops(exposure, shutter.delay)}</span>
    </span>
  } else if field == "daylight" {
    verdict = words.daylight_verdict(shutter)
    <b class={if verdict == "Pass" { "good" } else { "bad" }}>
      {verdict}
    </b>
  } else {
    verdict = words.flash_verdict(shutter, contact_moment(shutter))
    <b class={if verdict == "Safe" { "good" } else { "bad" }}>
      {verdict}
    </b>
  }
}
