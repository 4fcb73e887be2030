// A customer's camera, whatever its dial is set to.
import ./curtain { Tension, factory_tension }
import ./shutter { Curtain, Delay, Shutter }

pub const longest_name = 40

// An unnamed camera has an empty name.
pub type Name = Text where it.char_count() <= longest_name

pub data Camera {
  first_tension: Tension = factory_tension,
  second_tension: Tension = factory_tension,
  name: Name = "",
}

pub fn Camera.at(self, delay: Delay) -> Shutter {
  claim result.first_tension == @first_tension and result.second_tension == @second_tension
  claim result.delay == delay

  Shutter { first_tension: @first_tension, second_tension: @second_tension, delay }
}

pub fn Camera.tension(self, curtain: Curtain) -> edit Tension {
  if curtain == :first { @first_tension } else { @second_tension }
}
