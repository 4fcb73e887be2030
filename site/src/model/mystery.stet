// A spoiled frame. A mystery has no picture of its own, only a shutter with one bad spring, so it's
// exposed and drawn by the same code as the lessons.
import ./curtain { Tension, factory_tension, top_strip }
import ./shot { Shot }
import ./shutter { Curtain, Shutter }

pub type Scene = harbor | track | parlor
pub type Fault = tired | overwound

// How far the bad spring is from its factory tension, in percent. Any less would be hard to see.
pub const least_drift = 12
pub const most_drift = 20

pub type Drift = Int where least_drift <= it <= most_drift

// In daylight, an overwound spring looks just like the other one being tired, and the guess would
// be unfair. A flash shows each curtain by itself, so only the parlor has overwound springs.
pub data Mystery { scene: Scene, culprit: Curtain, fault: Fault, drift: Drift }
  where fault == :tired or scene == :parlor

// At this moment, both curtains are well inside the frame.
pub const test_flash_at = 10_000

const wheel_speed = 160

pub fn Mystery.tension(self) -> Tension {
  claim (result < factory_tension) == (@fault == :tired)
  claim (result - factory_tension).abs() == @drift

  if @fault == :tired { factory_tension - @drift } else { factory_tension + @drift }
}

// The picture that a healthy camera would have taken.
pub fn Mystery.healthy_shot(self) -> Shot {
  claim result.shutter.first_tension == factory_tension
  claim result.shutter.second_tension == factory_tension

  match @scene {
    :harbor => Shot { shutter: Shutter { delay: 1_000 }, subject: :harbor }
    :track => Shot { shutter: Shutter { delay: 1_000 }, subject: :track(wheel_speed) }
    :parlor => Shot { shutter: Shutter { delay: 2_000 }, subject: :parlor(test_flash_at) }
  }
}

pub fn Mystery.shot(self) -> Shot {
  // The culprit's spring is the only thing that differs from the healthy picture.
  claim (result.shutter.first_tension != factory_tension) == (@culprit == :first)
  claim (result.shutter.second_tension != factory_tension) == (@culprit == :second)
  claim result.shutter.first_tension + result.shutter.second_tension == factory_tension + @tension()
  claim result.shutter.delay == @healthy_shot().shutter.delay
  claim result.subject == @healthy_shot().subject

  var spoiled = @healthy_shot()
  match @culprit {
    :first => spoiled.shutter.first_tension = @tension()
    :second => spoiled.shutter.second_tension = @tension()
  }

  spoiled
}

// A reader who goes by the lesson is never marked wrong, and never has to squint: the top strip has
// under a quarter of its light if the first curtain is to blame, and over seven quarters if not.
pub proof fn daylight_gives_it_away(mystery: Mystery) {
  require mystery.scene != :parlor

  spec spoiled = mystery.shot().shutter
  claim if mystery.culprit == :first { 4 * spoiled.exposure(top_strip) < spoiled.delay }
  claim if mystery.culprit == :second { 4 * spoiled.exposure(top_strip) > 7 * spoiled.delay }
}
