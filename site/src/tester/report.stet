// What the tester makes of a camera: its springs, the speeds to use, and a row for each speed.
import ../bench/verdict { VerdictMark }
import ../model/camera { Camera }
import ../model/curtain { Strip, Tension }
import ../model/dial { Speed }
import ../model/shutter { Curtain, Delay, Shutter }
import ../words

table Measured | strip: Strip | heading: Str {
  bottom       | 0            | "Bottom"
  middle       | 47           | "Middle"
  top          | 95           | "Top"
}

// A reader counts the strips from 1.
const measured_headings = words.listed(Measured.all.map(measured => "{measured.heading}"))
const measured_strips = words.listed(Measured.all.map(measured => "{measured.strip + 1}"))

// `chosen` is the bench's delay, which only marks a row.
pub view Report(camera: Camera, chosen: Delay, on.choose: Delay) {
  <div class="report">
    <h3 dir="auto">
      if camera.name.is_blank() { "The report" } else { {camera.name} }
    </h3>
    <div role="status">
      <Condition curtain={:first} tension={camera.first_tension}/>
      <Condition curtain={:second} tension={camera.second_tension}/>
      <p class="advice">{words.speeds_to_use(camera)}</p>
    </div>
    <p class="key">
      "{measured_headings} are strips {measured_strips} of the picture. Each exposure is in "
      "microseconds, and then in stops from the delay. Choose a row to put the bench below at that "
      "speed."
    </p>
    <table aria-label="Each marked speed">
      <thead>
        <tr>
          <th>"Speed"</th>
          for measured in Measured.all { <th>{measured.heading}</th> }
          <th>"Daylight"</th>
          <th>"Flash"</th>
        </tr>
      </thead>
      <tbody>
        for speed in Speed.all {
          // The whole row takes a click. Its button is there for the keyboard.
          <tr on.click={on.choose(speed.delay)}>
            <td>
              <button class="plain" aria-current={speed.delay == chosen}>{speed.mark}</button>
            </td>
            <Results shutter={camera.at(speed.delay)}/>
          </tr>
        }
      </tbody>
    </table>
  </div>
}

view Condition(curtain: Curtain, tension: Tension) {
  <p class="condition">
    "The "<b class={curtain.name}>"{curtain.name} spring"</b>
    " is {words.condition(tension)}, at {tension}%."
  </p>
}

view Results(shutter: Shutter) {
  for measured in Measured.all {
    exposure = shutter.exposure(measured.strip)
    <Cell heading={measured.heading}>
      <span class="figures">
        <span class="time-lit">{words.microseconds(exposure)}</span>" "
        <span class="stops">{words.stops(exposure, shutter.delay)}</span>
      </span>
    </Cell>
  }

  <Cell heading="Daylight"><VerdictMark verdict={words.daylight_verdict(shutter)}/></Cell>
  <Cell heading="Flash"><VerdictMark verdict={words.contact_verdict(shutter)}/></Cell>
}

// A cell repeats its column's heading on a phone, where its row becomes a card.
view Cell(heading: Str, children: view()) {
  <td><span class="heading">"{heading} "</span>children()</td>
}
