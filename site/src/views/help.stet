import icons { Icon }
import widgets/dialog { Dialog }
import widgets/shortcuts
import ../focus
import ../keys

pub view HelpButton() {
  live help = focus.modal()

  <button class="ghost small" on.click={@help.open(event)}>
    <Icon name={icons.circle_question_mark}/>"How to play"
  </button>
  if @help.is_open {
    <Dialog class="help" aria-label="How to play" on.close={@help.cancel()}>
      <h2 tabindex="-1" autofocus>"How to play"</h2>
      <Basics/>
      <FinerPoints/>
      <shortcuts.Sheet class="wide-only" commands={keys.commands}/>
      <div class="way-out">
        <button class="primary" on.click={@help.cancel()}>"Back to the belt"</button>
      </div>
    </Dialog>
  }
}

pub view Basics() {
  <ul class="basics points">
    <Point icon={icons.eye} lead="They're too tired to look at every bag.">
      "Each traveler starts at their own mark and reads every second, third or fourth suitcase, counting clockwise."
    </Point>
    <Point icon={icons.luggage} lead="One belt has to suit them all.">
      "Pick a traveler and type their word. Suitcases are shared, and anyone who has no word left that fits is stuck."
    </Point>
    <Point icon={icons.house} lead="Then run the belt.">
      "Whoever reads a word goes home. If you spoil it later, they come back."
    </Point>
  </ul>
}

view FinerPoints() {
  <ul class="points">
    <Point icon={icons.tag} lead="Yellow letters are printed, and always right.">
      "A suitcase has a sticker for each of its readers. Click it again to turn to the next."
    </Point>
    <Point icon={icons.book_open} lead="Each subject has a word list.">
      "Peek at it whenever you like. A few flights have more than one solution, and any will do."
    </Point>
    <Point icon={icons.x} lead="Cross off a word that leads nowhere.">
      "Click the cross beside it in Peek, and the count leaves it out. Click it under “Crossed off” to bring it back. Crosses aren't saved, and make nobody stuck."
    </Point>
    <Point icon={icons.plane_takeoff} lead="Make a flight to send to a friend.">
      "Add travelers until every suitcase has a reader. Then print enough letters to leave one solution, and you get a link."
    </Point>
  </ul>
}

view Point(icon: icons.Drawing, lead: Str, children: view()) {
  <li><Icon name={icon}/><span><strong>"{lead} "</strong>children()</span></li>
}
