// A roll of mysteries, and the reader's progress through it.
import random
import ./curtain { factory_tension }
import ./mystery { Fault, Mystery, Scene, least_drift, most_drift }
import ./shutter { Curtain }

pub type Roll {
  pub readonly frames: List<Mystery>,
  pub readonly guesses: List<Curtain>,
  pub readonly position: Int,
}
  claim 0 <= @position < @frames.size
  // Every frame before the one that's showing has been guessed, and none after it has.
  claim @position <= @guesses.size <= @position + 1

// Two daylight frames come first, and then two flash frames with different faults.
pub fn Roll.new(seed: Int) -> Roll {
  claim result.guesses.is_empty() and result.position == 0

  var rng = random.new(seed)
  var frames = List<Mystery>()
  for scene in [Scene.harbor, :track] {
    culprit = if rng.chance(0.5) { Curtain.first } else { :second }
    frames.push(Mystery {
      scene,
      culprit,
      fault: :tired,
      drift: rng.between(least_drift, most_drift),
    })
  }

  causes = Curtain.all.flat_map(culprit => Fault.all.map(fault => (culprit, fault)))
  for (culprit, fault) in rng.sample(causes, 2) {
    frames.push(Mystery {
      scene: :parlor,
      culprit,
      fault,
      drift: rng.between(least_drift, most_drift),
    })
  }

  Roll { frames, guesses: [], position: 0 }
}

pub fn Roll.current(self) -> Mystery { @frames[@position] }

pub fn Roll.current_guess(self) -> Curtain? {
  claim (result is none) == (@guesses.size == @position)
  claim if result is some(curtain) { @guesses.last() == curtain }

  @guesses.get(@position)
}

pub fn Roll.is_finished(self) -> Bool {
  claim result == (@position == @frames.size - 1 and @current_guess() is not none)

  @guesses.size == @frames.size
}

// Whether a frame's picture was taken with this curtain's spring off its factory tension.
spec fn is_to_blame(curtain: Curtain, frame: Mystery) -> Bool {
  shutter = frame.shot().shutter
  (if curtain == :first { shutter.first_tension } else { shutter.second_tension })
    != factory_tension
}

// Whether a frame was guessed correctly, or none if it hasn't been guessed.
pub fn Roll.was_right(self, frame: Size) -> Bool? {
  claim (result is none) == (frame >= @guesses.size)
  claim if result is some(is_right) { is_right == is_to_blame(@guesses[frame], @frames[frame]) }

  (try @guesses.get(frame)) == @frames[frame].culprit
}

pub fn Roll.score(self) -> Int {
  claim result
    == range_list(0, @guesses.size).count(frame => is_to_blame(@guesses[frame], @frames[frame]))

  List.filled_by(@guesses.size, frame => @was_right(frame)).count(mark => mark == true)
}

pub fn Roll.guess(edit self, curtain: Curtain) {
  // Only the first guess counts, since the answer is shown after it.
  claim if old @current_guess() is none {
    @guesses == old @guesses + [curtain]
  } else {
    @guesses == old @guesses
  }

  claim @frames == old @frames and @position == old @position

  if @current_guess() is none { @guesses.push(curtain) }
}

pub fn Roll.wind_on(edit self) {
  claim @frames == old @frames and @guesses == old @guesses

  // It comes to the first frame that hasn't been guessed, or stays on the last one.
  claim @position == min(@guesses.size, @frames.size - 1)

  if @current_guess() is not none and not @is_finished() { @position += 1 }
}
