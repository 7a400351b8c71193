import icons { Icon }
import ../hall
import ../motion
import ../play
import ../sound

pub view Controls() {
  <div class="controls">
    <Tool label="Undo" icon={icons.undo_2} is_useful={play.can_undo} on.use={play.perform(:undo)}/>
    <Tool label="Redo" icon={icons.redo_2} is_useful={play.can_redo} on.use={play.perform(:redo)}/>
    <Tool
      label="Clear the belt"
      icon={icons.eraser}
      is_useful={play.game.letters != play.game.printed}
      on.use={play.clear()}
    />
    <button
      data-tip="Print one right letter"
      disabled={not play.can_edit or play.game.is_ready()}
      on.click={if is_first_click(event) { play.hint() }}
    >
      <Icon name={icons.lightbulb}/>"Hint"
    </button>
    // This is one button, and not two, so that it keeps the focus through a run.
    <button
      class="run"
      class.primary={play.game.is_ready() and not motion.is_running}
      on.click={if is_first_click(event) { run_or_skip() }}
    >
      if motion.is_running {
        <Icon name={icons.skip_forward}/>"Skip ahead"
      } else {
        <Icon name={icons.play}/>"Run the belt"
      }
    </button>
  </div>
}

pub view Tool(label: Str, icon: icons.Drawing, is_useful: Bool, on.use) {
  <button
    aria-label={label}
    data-tip={label}
    disabled={not (hall.can_edit and is_useful)}
    on.click={on.use()}
  >
    <Icon name={icon}/>
  </button>
}

// The second half of a double click mustn't take a second hint, or reverse the first half's run or
// skip.
pub fn is_first_click(event: PointerEvent) -> Bool { event.click_count <= 1 }

fn run_or_skip() {
  if motion.is_running { play.skip_run() } else { play.run_belt() }
}

pub view SoundButton() {
  <button class="ghost small" on.click={sound.toggle()}>
    if sound.is_on {
      <Icon name={icons.volume_2}/>"Sound is on"
    } else {
      <Icon name={icons.volume_x}/>"Sound is off"
    }
  </button>
}
