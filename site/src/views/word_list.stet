// The selected traveler's words. It gives a lot away, so it stays shut until the player opens it.
import icons { Icon }
import ../hall
import ../play
import ./wording

pub view WordList(who: Int) {
  live choices = hall.scene.choices(who, hall.crosses)
  live name = wording.name(who)

  <details class="word-list">
    <summary>"Peek at {@name}'s word list"</summary>
    <div class="groups">
      if hall.scene.mood(who) == :stuck {
        <p>"No word fits the letters that are there now."</p>
      } else if @choices.fitting.is_empty() {
        <p>"Every word that fits is crossed off."</p>
      }
      <Group kind="fitting" title="Fit the belt" words={@choices.fitting}/>
      <Group
        kind="clashing"
        title="Would change letters that you placed"
        words={@choices.clashing}
      />
      // A maker can change a printed letter, so these can be written too.
      if hall.is_making {
        <Group kind="ruled-out" title="Ruled out by printed letters" words={@choices.ruled_out}/>
      } else if not @choices.ruled_out.is_empty() {
        <h2>"Ruled out by printed letters"</h2>
        <p class="ruled-out">{@choices.ruled_out.join(" ")}</p>
      }
      <CrossedOff words={@choices.crossed_off}/>
    </div>
  </details>
}

view Group(kind: Literal, title: Str, words: [Text]) {
  if words.is_empty() { return }
  <h2>{title}</h2>
  <div class="words {kind}">
    for word in words {
      <span class="choice">
        <button class="word small" disabled={not hall.can_edit} on.click={hall.write_word(word)}>
          {word}
        </button>
        if not hall.is_making {
          <button
            class="cross small"
            aria-label="Cross off {word}"
            disabled={not hall.can_edit}
            on.click={play.cross_off(word)}
          >
            <Icon name={icons.x}/>
          </button>
        }
      </span>
    }
  </div>
}

view CrossedOff(words: [Text]) {
  if words.is_empty() { return }
  <h2>"Crossed off"</h2>
  <div class="words crossed-off">
    for word in words {
      <button
        class="word small"
        aria-label="Bring back {word}"
        disabled={not hall.can_edit}
        on.click={play.bring_back(word)}
      >
        {word}
      </button>
    }
  </div>
}
