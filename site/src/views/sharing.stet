// The first check that the draft fails, or else its link.
import icons { Icon }
import ../address
import ../making
import ../rules/checks { Fault, first_fault }
import ./wording

pub view Sharing() {
  live fault = first_fault(making.draft)

  <div class="sharing" class.passed={@fault is none} role="status">
    match @fault {
      some(found) => {
        <Icon name={icons.clipboard_list}/> <p>{describe(found)}</p>
      }
      none => {
        link = address.link_to(making.draft)
        <Link key={link} link={link} to={address.of_charter(making.draft)}/>
      }
    }
  </div>
}

view Link(link: Str, to: Href) {
  var news = "It's ready to send."

  action copy_link() {
    skip if running

    @news = if await Clipboard.write(link) { "Copied." } else { "This browser wouldn't copy it." }
  }

  <Icon name={icons.plane_takeoff}/>
  <div class="ticket"><p>{@news}</p><a href={to}>{link}</a></div>
  <button class="primary" on.click={copy_link()}>"Copy link"</button>
}

fn describe(fault: Fault) -> Text {
  match fault {
    :too_few => "A flight needs at least three travelers."
    :unread([place]) => "Suitcase {place + 1} has no reader."
    :unread(places) => "Suitcases {wording.numbers_of(places)} have no reader."
    :no_word([who]) => "{introduce(who)} reads no word."
    :no_word(group) => "{wording.listed(group.map(who => introduce(who)))} read no word."
    :wholly_printed([who]) => "The word for {introduce(who)} is wholly printed."
    :wholly_printed(group) =>
      "The words for {wording.listed(group.map(who => introduce(who)))} are wholly printed."
    :could_read(who, word) =>
      "{introduce(who)} could read {word} in another solution. Print a letter that rules it out."
  }
}

fn introduce(who: Int) -> Text {
  "{wording.name(who)} ({making.draft.travelers[who].subject.label})"
}
