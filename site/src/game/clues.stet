// What's said about a mystery, before and after the guess.
import ../model/curtain { top_strip }
import ../model/diagnosis { diagnose }
import ../model/flash
import ../model/mystery { Mystery, Scene, test_flash_at }
import ../model/shot { Shot }
import ../words { microseconds }

pub table note(scene: Scene) -> Str {
  :harbor => "Found in an attic, and never opened. Its springs can only have grown tired. Shot at 1/1000."
  :track  => "One careful owner, who never let a screwdriver near it, so its springs can only have grown tired. Shot at 1/1000."
  :parlor => "Someone’s been inside this one, so a spring may be tired or wound too tight. I fired a flash in mid-travel, at 1/500."
}

pub fn hint(scene: Scene) -> Str {
  if scene == :parlor {
    "Each edge of the lit band is the edge of a curtain. Which one is off its mark?"
  } else {
    "Compare the skies. Did the slit get narrower as it climbed, or wider?"
  }
}

// This stands in for the picture, so it's given only what the picture is given, and not the answer.
pub fn describe(shot: Shot) -> Text {
  if shot.flash_at() is some(fired) {
    band = flash.band(shot.shutter, fired)
    return "lit from strip {band.behind_second + 1} up to strip {band.behind_second + band.lit}"
  }

  match diagnose(shot.shutter) {
    :even | :passable => "evenly lit"
    :dark_top => "darker toward the top"
    :pale_top => "paler toward the top"
    :blank(_) => "fading to black at the top"
  }
}

pub fn solution(mystery: Mystery) -> Text {
  condition = words.condition(mystery.tension())
  cause = "The {mystery.culprit.name} curtain’s spring is {condition}, at {mystery.tension()}%."
  "{cause} {evidence(mystery)}"
}

fn evidence(mystery: Mystery) -> Text {
  spoiled = mystery.shot().shutter
  if mystery.scene != :parlor {
    change = if mystery.culprit == :first { "narrowed" } else { "widened" }
    return "The slit {change}, and the top strip got {microseconds(spoiled.exposure(top_strip))} "
      + "in place of {spoiled.delay.with_commas()}."
  }

  found = flash.band(spoiled, test_flash_at)
  healthy = flash.band(mystery.healthy_shot().shutter, test_flash_at)
  (edge, lead) = match mystery.culprit {
    :first => ("top", healthy.behind_first - found.behind_first)
    :second => ("bottom", found.behind_second - healthy.behind_second)
  }

  "It makes the {edge} edge of the band, which is {lead.abs()} strips too {if lead < 0 { "low" } else { "high" }}."
}
