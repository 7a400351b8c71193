// Letters to tap, for a screen with no keyboard. The word that they go into stays just above them.
import icons { Icon }
import ../hall
import ../rules/belt { Letter }
import ./board { TravelerCard }

pub view Keypad() {
  <div class="keypad" role="group" aria-label="Keypad">
    if hall.cursor is some(cursor) {
      <TravelerCard who={cursor.who} traveler={cursor.traveler(hall.scene)}/>
    }
    <div class="keys"><LetterKeys letters="QWERTYUIOP"/></div>
    <div class="keys middle"><LetterKeys letters="ASDFGHJKL"/></div>
    <div class="keys">
      <button class="broad" class.primary={hall.is_ready} on.click={hall.perform(:go_on)}>
        if hall.is_ready { "Run" } else { "Next" }
      </button>
      <LetterKeys letters="ZXCVBNM"/>
      <button class="broad" aria-label="Erase" on.click={hall.perform(:backspace)}>
        <Icon name={icons.delete}/>
      </button>
    </div>
  </div>
}

view LetterKeys(letters: Str) {
  for letter in letters.bytes {
    <button on.click={hall.perform(:type_letter(Letter(letter)))}>"{Char(letter)}"</button>
  }
}
