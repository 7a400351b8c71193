// What takes the controls' place once everyone has gone home.
import icons { Icon }
import ../address
import ../crossing_off
import ../focus
import ../play
import ../rules/flights { Flight }

pub view Farewell() {
  if address.screen is :nightly(flight) {
    <Summary title="The {flight.time()} from {flight.origin()} is cleared">
      <NextFlight after={flight}/>
    </Summary>
  } else {
    <Summary title="The charter is cleared">
      <WayOn on.use={address.open_draft()}>
        <Icon name={icons.plane_takeoff}/>"Make a flight"
      </WayOn>
    </Summary>
  }
}

view Summary(title: Str, children: view()) {
  live hints = play.game.hints().size
  live help: Text = if @hints == 0 { "no hints" } else { @hints.with_noun("hint", "hints") }
  live letters_read = play.game.puzzle.travelers.sum(traveler => Int(traveler.length))

  <section class="farewell">
    <h2>{title}</h2>
    <p>"You got {@letters_read} letters of reading out of 13 suitcases, with {@help}."</p>
    <div class="row">
      children()
      <button class="ghost" on.click={play_again()}>"Play it again"</button>
    </div>
  </section>
}

view NextFlight(after: Flight) {
  live next = after.next()

  <WayOn on.use={address.open_flight(@next)}>
    if @next.night == after.night {
      <Icon name={icons.plane_landing}/>"Next flight"
    } else {
      <Icon name={icons.moon}/>"Start night {@next.night}"
    }
  </WayOn>
}

// This is the button that Enter presses on a cleared flight.
view WayOn(children: view(), on.use) {
  <button id={focus.way_on_id} class="primary" autofocus on.click={on.use()}>children()</button>
}

fn play_again() {
  if not play.start_over() { return }
  crossing_off.forget_all()
  address.show_from_top()
}
