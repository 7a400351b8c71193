// The selected traveler's words. It gives a lot away, so it stays shut until the player opens it.
import ../hall
import ../rules/crosses { Crosses }
import ./wording

pub view WordList(who: Int) {
  live choices = hall.scene.choices(who, Crosses())
  live name = wording.name(who)

  <details class="word-list">
    <summary>"Peek at {@name}'s word list"</summary>
    <div class="groups">
      if @choices.fitting.is_empty() { <p>"No word fits the letters that are there now."</p> }
      <Group kind="fitting" title="Fit the belt" words={@choices.fitting}/>
      <Group
        kind="clashing"
        title="Would change letters that you placed"
        words={@choices.clashing}
      />
      // A maker can change a printed letter, so these can be written too.
      if hall.is_making {
        <Group kind="ruled-out" title="Ruled out by printed letters" words={@choices.ruled_out}/>
      } else if not @choices.ruled_out.is_empty() {
        <h2>"Ruled out by printed letters"</h2>
        <p class="ruled-out">{@choices.ruled_out.join(" ")}</p>
      }
    </div>
  </details>
}

view Group(kind: Literal, title: Str, words: [Text]) {
  if words.is_empty() { return }
  <h2>{title}</h2>
  <div class="words {kind}">
    for word in words {
      <button class="small" disabled={not hall.can_edit} on.click={hall.write_word(word)}>
        {word}
      </button>
    }
  </div>
}
