// What takes the controls' place once everyone has gone home.
import icons { Icon }
import ../address
import ../play

pub view Farewell() {
  live hints = play.game.hints().size
  live help: Text = if @hints == 0 { "no hints" } else { @hints.with_noun("hint", "hints") }
  live letters_read = play.game.puzzle.travelers.sum(traveler => Int(traveler.length))

  <section class="farewell">
    <h2>
      match play.trip {
        :nightly(flight) => "The {flight.time()} from {flight.origin()} is cleared"
        :charter(_) => "The charter is cleared"
      }
    </h2>
    <p>"You got {@letters_read} letters of reading out of 13 suitcases, with {@help}."</p>
    <div class="row">
      if play.charter is none {
        <NextFlight/>
      } else {
        <button class="primary" autofocus on.click={address.open_draft()}>
          <Icon name={icons.plane_takeoff}/>"Make a flight"
        </button>
      }
      <button class="ghost" on.click={play.start_over()}>"Play it again"</button>
    </div>
  </section>
}

view NextFlight() {
  live next = play.flight.next()

  <button class="primary" autofocus on.click={play.open(@next)}>
    if @next.night == play.flight.night {
      <Icon name={icons.plane_landing}/>"Next flight"
    } else {
      <Icon name={icons.moon}/>"Start night {@next.night}"
    }
  </button>
}
