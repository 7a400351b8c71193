// Letters to tap, for a screen with no keyboard. The word that they go into stays just above them.
import icons { Icon }
import ../play
import ../rules/belt { Letter }
import ./board { TravelerCard }

pub view Keypad() {
  <div class="keypad" role="group" aria-label="Keypad">
    <TravelerCard who={play.cursor.who} traveler={play.traveler}/>
    <div class="keys"><LetterKeys letters="QWERTYUIOP"/></div>
    <div class="keys middle"><LetterKeys letters="ASDFGHJKL"/></div>
    <div class="keys">
      <button class="broad" class.primary={play.game.is_ready()} on.click={play.go_on()}>
        if play.game.is_ready() { "Run" } else { "Next" }
      </button>
      <LetterKeys letters="ZXCVBNM"/>
      <button class="broad" aria-label="Erase" on.click={play.backspace()}>
        <Icon name={icons.delete}/>
      </button>
    </div>
  </div>
}

view LetterKeys(letters: Str) {
  for letter in letters.bytes {
    <button on.click={play.type_letter(Letter(letter))}>"{Char(letter)}"</button>
  }
}
