// How far the belt has turned during a run. What comes of the run is in play.stet.

const milliseconds_a_step = 260.0

// How many places the belt has moved, while it's running.
pub var moved: F64? = none

pub live step = @moved?.floor().to_int()
pub live is_running = @moved is not none

// The belt stays where this leaves it, until `reset`.
pub fn turn(steps: Size) {
  @moved = 0.0
  Window.scroll_into_view("carousel")
  var places = 0.0
  var last_frame = await Window.next_frame()
  while places < F64(steps) {
    @moved = places
    now = await Window.next_frame()

    // A hidden tab gets no frames, and the run should still be there when the player comes back.
    places += min(now - last_frame, 100.0) / milliseconds_a_step
    last_frame = now
  }
}

pub fn reset() { @moved = none }
