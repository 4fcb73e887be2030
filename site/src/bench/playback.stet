// Where a bench is in time, and whether time is running.

// Every shot takes this long to play, whatever its real length.
const playing_ms = 5_000.0

// A hidden tab gets no frames, so a longer gap than this counts as this.
const longest_frame_ms = 100.0

// A flash lasts for one moment, which a played shot would step over. So time stands still there for
// long enough that it's seen.
const flash_held_for = 100ms

// A shot that has finished stays finished, even if a new setting makes it longer.
pub type Position = at(Int) | finished

pub helper playback(end: Int, start: Position, flash_at: Int? = none) {
  var position = start
  pub var is_playing = false

  pub live last_moment = end

  pub live moment = match @position {
    :at(wanted) => min(wanted, end)
    :finished => end
  }

  fn move_to(wanted: Int) {
    @position = if wanted >= end { :finished } else { :at(max(wanted, 0)) }
  }

  pub fn seek(wanted: Int) {
    @is_playing = false
    move_to(wanted)
  }

  pub fn play() {
    if @moment == end { move_to(0) }
    @is_playing = true
  }

  pub fn pause() { @is_playing = false }

  task run {
    run while @is_playing

    var last_frame = await Window.next_frame()
    while @moment < end {
      now = await Window.next_frame()
      share = min(now - last_frame, longest_frame_ms) / playing_ms
      next = @moment + (share * F64(end)).round().to_int_clamped(0, end)
      if flash_at is some(fired) and @moment < fired <= next {
        move_to(fired)
        await sleep(flash_held_for)
        last_frame = await Window.next_frame()
      } else {
        move_to(next)
        last_frame = now
      }
    }

    @position = :finished
    @is_playing = false
  }
}
