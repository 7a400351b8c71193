// The belt in motion. The travelers stand still, and each step brings them the next suitcase.
import ./belt { Belt, Letter, place_after, place_count }
import ./travelers { Traveler }

// The step at which a traveler notices their last letter. They notice their first at step 0.
pub fn last_step(traveler: Traveler) -> Size { (traveler.length - 1) * traveler.interval }

pub fn notices(traveler: Traveler, step: Size) -> Bool {
  step % traveler.interval == 0 and step <= last_step(traveler)
}

// What a traveler has read so far, by counting the suitcases that have passed them.
pub fn noticed(traveler: Traveler, belt: Belt, steps: Size) -> List<Letter?> {
  claim result.size == min(steps / traveler.interval + 1, traveler.length)
  claim every i in 0..result.size { result[i] == belt[traveler.place(i)] }

  var letters = List<Letter?>()
  for step in 0..=steps {
    invariant letters.size
      == min((step + traveler.interval - 1) / traveler.interval, traveler.length)

    if notices(traveler, step) { letters.push(belt[place_after(traveler.start, step)]) }
  }

  letters
}

// The belt runs until everyone has finished, and then on until each suitcase is back in its place.
pub fn steps_in_run(travelers: [Traveler]) -> Size {
  claim result % place_count == 0
  claim every traveler in travelers { last_step(traveler) < result }

  laps = if travelers.all(traveler => last_step(traveler) < place_count) { 1 } else { 2 }
  laps * place_count
}
