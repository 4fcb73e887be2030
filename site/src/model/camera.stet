// A customer's camera, whatever its dial is set to.
import ./curtain { Tension, factory_tension }
import ./shutter { Delay, Shutter }

pub data Camera {
  first_tension: Tension = factory_tension,
  second_tension: Tension = factory_tension,
}

pub fn Camera.at(self, delay: Delay) -> Shutter {
  claim result.first_tension == @first_tension and result.second_tension == @second_tension
  claim result.delay == delay

  Shutter { first_tension: @first_tension, second_tension: @second_tension, delay }
}
