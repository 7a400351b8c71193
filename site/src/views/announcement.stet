// One or two sentences on how things stand. Screen readers hear each new one.
import icons { Icon }
import ../address
import ../hall
import ../motion
import ../play
import ./wording

live message: Text = if address.screen is :draft {
  about_selected()
} else if motion.is_running {
  "The belt is running. Everyone counts the suitcases that pass their mark."
} else if play.game.is_won() {
  "Everyone has gone home."
} else if play.game.is_ready() {
  "Every reading works. Run the belt!"
} else {
  "{headline(play.news)}{about_selected()}"
}

pub view Announcement() {
  <p class="announcement" class.aside={address.screen is :draft}>
    <Icon name={icons.megaphone}/><span role="status">{@message}</span>
  </p>
}

fn headline(news: play.News) -> Text {
  match news {
    :nothing => ""
    :ran(left) if not left.is_empty() => "{wording.names_of(left)} went home. "
    :ran(_) if play.game.is_home.has(true) => "Nobody else could read a word. "
    :ran(_) => "Nobody could read a word. "
    :hinted(place) =>
      "Suitcase {place + 1} is {wording.letter_or(play.game.letters[place], "blank")}. "
    :came_back(returned) => "That brought {wording.names_of(returned)} back! "
  }
}

fn about_selected() -> Text {
  cursor = hall.cursor else return about_nobody()
  name = wording.name(cursor.who)
  traveler = cursor.traveler(hall.scene)
  reading = traveler.reading(hall.scene.letters).map(slot => wording.letter_or(slot, "·")).join("")
  match traveler.mood(hall.scene.letters) {
    :waiting => "{name} starts at suitcase {traveler.start + 1} and notices every {wording.ordinal(traveler.interval)} one."
      + " Type {traveler.subject.wish}, in {traveler.length} letters."
    :stuck =>
      "{name} is stuck, since nothing on the {traveler.subject.label} list fits “{reading}”."
    :satisfied => "{name} is happy with {reading}."
  }
}

fn about_nobody() -> Text {
  place = hall.place else return "Add a traveler and type their word, or find a word to start from."
  "Nobody reads suitcase {place + 1} yet."
}
