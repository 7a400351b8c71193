// The selected traveler's words. It gives a lot away, so it stays shut until the player opens it.
import icons { Icon }
import ../address
import ../crossing_off
import ../hall
import ./wording

const cross_buttons: Str = ".word-list .cross"
const crossed_words: Str = ".word-list .crossed-off .word"

pub view WordList(who: Int) {
  live choices = hall.scene.choices(who, crossing_off.crosses)
  live name = wording.name(who)

  <details class="word-list">
    <summary>"Peek at {@name}'s word list"</summary>
    <div class="groups">
      if hall.scene.mood(who) == :stuck {
        <p>"No word fits the letters that are there now."</p>
      } else if @choices.fitting.is_empty() {
        <p>"Every word that fits is crossed off."</p>
      }
      <Group kind="fitting" title="Fit the belt" words={@choices.fitting}/>
      <Group
        kind="clashing"
        title="Would change letters that you placed"
        words={@choices.clashing}
      />
      // A maker can change a printed letter, so these can be written too.
      if address.screen is :draft {
        <Group kind="ruled-out" title="Ruled out by printed letters" words={@choices.ruled_out}/>
      } else if not @choices.ruled_out.is_empty() {
        <h2>"Ruled out by printed letters"</h2>
        <p class="ruled-out">{@choices.ruled_out.join(" ")}</p>
      }
      <CrossedOff words={@choices.crossed_off}/>
    </div>
  </details>
}

view Group(kind: Literal, title: Str, words: [Text]) {
  if words.is_empty() { return }
  <h2>{title}</h2>
  <div class="words {kind}">
    for word in words {
      <span class="choice">
        <ListButton kind="word" on.use={hall.perform(:write_word(word))}>{word}</ListButton>
        if address.screen is not :draft {
          <ListButton kind="cross" aria-label="Cross off {word}" on.use={cross_off(word)}>
            <Icon name={icons.x}/>
          </ListButton>
        }
      </span>
    }
  </div>
}

view CrossedOff(words: [Text]) {
  if words.is_empty() { return }
  <h2>"Crossed off"</h2>
  <div class="words crossed-off">
    for word in words {
      <ListButton kind="word" aria-label="Bring back {word}" on.use={bring_back(word)}>
        {word}
      </ListButton>
    }
  </div>
}

view ListButton(kind: Literal, children: view(), on.use, ...button) {
  <button class="{kind} small" disabled={not hall.can_edit} on.click={on.use()} ...>
    children()
  </button>
}

fn cross_off(word: Str) {
  pass_focus_on(cross_buttons, crossed_words)
  crossing_off.cross_off(word)
}

fn bring_back(word: Str) {
  pass_focus_on(crossed_words, cross_buttons)
  crossing_off.bring_back(word)
}

// The button that a key has pressed is about to go. The focus goes to the next that's like it, or
// else the one before, or else the first of the others.
fn pass_focus_on(alike: Str, others: Str) {
  buttons = Window.find(alike, "")
  at = buttons.find_where(((_, has_focus)) => has_focus) else return
  if buttons.size > 1 {
    Window.focus_match(alike, min(at, buttons.size - 2))
  } else {
    Window.focus_match(others, 0)
  }
}
