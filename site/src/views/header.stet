// The terminal's long window, with the sign and the night's flights hung in front of it.
import icons { Icon }
import ../address
import ../progress
import ../rules/flights { Flight, Night, flights_of }
import ./sky { Sky }

pub view Header() {
  <header class="window">
    <Sky hour={address.flight.number}/>
    <div class="signs">
      <h1><Icon name={icons.luggage}/>"Every Third Suitcase"</h1>
      match address.screen {
        :nightly(_) => <Tonight/>
        :charter(_) => <Away title="Charter"/>
        :draft => <Away title="Your draft"/>
        :damaged_link => {}
      }
    </div>
  </header>
}

view Tonight() {
  <div class="nights">
    <NightButton
      label="Previous night"
      icon={icons.chevron_left}
      night={Night.of(address.flight.night - 1)}
    />
    <span>"Night {address.flight.night}"</span>
    <NightButton
      label="Next night"
      icon={icons.chevron_right}
      night={Night.of(address.flight.night + 1)}
    />
  </div>
  <nav aria-label="Tonight's flights">
    for flight in flights_of(address.flight.night) key flight.number {
      <FlightButton flight={flight}/>
    }
    <button class="make plain" on.click={address.open_draft()}>"Make a flight"</button>
  </nav>
}

view Away(title: Str) {
  <h2 class="nights">{title}</h2>
  <nav aria-label="Other flights">
    <BackToTheNight/>
    if address.screen is :charter(_) {
      <button class="way" on.click={address.open_draft()}>
        <Icon name={icons.plane_takeoff}/>"Make a flight"
      </button>
    }
  </nav>
}

pub view BackToTheNight() {
  <button class="way" on.click={address.go_back_to_the_night()}>
    <Icon name={icons.moon}/>"Back to the night"
  </button>
}

view NightButton(label: Str, icon: icons.Drawing, night: Night?) {
  <button
    class="ghost icon"
    aria-label={label}
    disabled={night is none}
    on.click={if night is some(chosen) { address.open_flight(Flight { night: chosen, number: 1 }) }}
  >
    <Icon name={icon}/>
  </button>
}

view FlightButton(flight: Flight) {
  live is_cleared = progress.is_cleared(flight)

  <button
    class="flight plain"
    class.cleared={@is_cleared}
    aria-label="{flight.time()} from {flight.origin()}{if @is_cleared { ", cleared" } else { "" }}"
    aria-current={if flight == address.flight { "true" }}
    on.click={address.open_flight(flight)}
  >
    <b>{flight.time()}</b>
    <small>{flight.origin()}</small>
    if @is_cleared { <Icon name={icons.check}/> }
  </button>
}
