import icons { Icon }
import ../play

pub view Controls() {
  <div class="controls">
    // This is one button, and not two, so that it keeps the focus through a run.
    <button
      class="run"
      class.primary={play.game.is_ready() and not play.is_running}
      on.click={run_or_skip()}
    >
      if play.is_running {
        <Icon name={icons.skip_forward}/>"Skip ahead"
      } else {
        <Icon name={icons.play}/>"Run the belt"
      }
    </button>
  </div>
}

// The second half of a double click mustn't skip the run that the first half started.
fn run_or_skip() {
  match play.step {
    none => play.run_belt()
    some(step) => if step >= 2 { play.skip_run() }
  }
}
