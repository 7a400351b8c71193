// One or two sentences on how things stand. Screen readers hear each new one.
import icons { Icon }
import ../play
import ./wording

live message: Text = if play.is_running {
  "The belt is running. Everyone counts the suitcases that pass their mark."
} else if play.game.is_won() {
  "Everyone has gone home."
} else if play.game.is_ready() {
  "Every reading works. Run the belt!"
} else {
  "{headline(play.news)}{about_selected()}"
}

pub view Announcement() {
  <p class="announcement"><Icon name={icons.megaphone}/><span role="status">{@message}</span></p>
}

fn headline(news: play.News) -> Text {
  match news {
    :nothing => ""
    :ran(left) if not left.is_empty() => "{wording.names_of(left)} went home. "
    :ran(_) if play.game.is_home.has(true) => "Nobody else could read a word. "
    :ran(_) => "Nobody could read a word. "
    :hinted(place) =>
      "Suitcase {place + 1} is {wording.letter_or(play.game.letters[place], "blank")}. "
    :came_back(returned) => "That brought {wording.names_of(returned)} back! "
  }
}

fn about_selected() -> Text {
  name = wording.name(play.cursor.who)
  traveler = play.traveler
  reading = traveler.reading(play.game.letters).map(slot => wording.letter_or(slot, "·")).join("")
  match traveler.mood(play.game.letters) {
    :waiting => "{name} starts at suitcase {traveler.start + 1} and notices every {wording.ordinal(traveler.interval)} one."
      + " Type {traveler.subject.wish}, in {traveler.length} letters."
    :stuck =>
      "{name} is stuck, since nothing on the {traveler.subject.label} list fits “{reading}”."
    :satisfied => "{name} is happy with {reading}."
  }
}
