// The built-in subjects and their words.
//
// Each file in words/ has two paragraphs. Puzzles are built from the first, which has words that
// most people know. The second has rarer ones, which a traveler accepts just the same. Together
// they're the original words, which decide every flight's puzzle, so those files mustn't change.
import json { Json }

const animals: Str = embed "words/animals.txt"
const birds: Str = embed "words/birds.txt"
const body_parts: Str = embed "words/body_parts.txt"
const clothes: Str = embed "words/clothes.txt"
const colors: Str = embed "words/colors.txt"
const countries: Str = embed "words/countries.txt"
const drinks: Str = embed "words/drinks.txt"
const games: Str = embed "words/games.txt"
const instruments: Str = embed "words/instruments.txt"
const jobs: Str = embed "words/jobs.txt"
const plants: Str = embed "words/plants.txt"
const produce: Str = embed "words/produce.txt"
const sea_creatures: Str = embed "words/sea_creatures.txt"
const tools: Str = embed "words/tools.txt"
const vehicles: Str = embed "words/vehicles.txt"
const weather: Str = embed "words/weather.txt"

// `wish` finishes the sentence "I'm waiting for…", and `label` is short enough for a sign.
// A charter's link knows a subject by its row, so the rows mustn't be moved.
pub table Subject | wish: Str              | label: Str    | file: Str {
  animal          | "an animal"            | "animal"      | animals
  bird            | "a bird"               | "bird"        | birds
  body_part       | "a part of the body"   | "body part"   | body_parts
  clothing        | "something to wear"    | "clothing"    | clothes
  color           | "a color"              | "color"       | colors
  country         | "a country"            | "country"     | countries
  drink           | "a drink"              | "drink"       | drinks
  game            | "a sport or game"      | "sport/game"  | games
  instrument      | "an instrument"        | "instrument"  | instruments
  job             | "a job"                | "job"         | jobs
  plant           | "a tree or flower"     | "tree/flower" | plants
  produce         | "a fruit or vegetable" | "fruit/veg"   | produce
  sea_creature    | "a sea creature"       | "sea life"    | sea_creatures
  tool            | "a tool"               | "tool"        | tools
  vehicle         | "a vehicle"            | "vehicle"     | vehicles
  weather         | "a weather word"       | "weather"     | weather
}

pub Subject is Json

// New words go here. Travelers accept them like any others, and they can't change a puzzle.
table added_to(subject: Subject) -> Str {
  :animal    => "carp guppy minnow pike"
  :body_part => "arms ears eyes hands hips knees legs lips lungs ribs toes"
  :game      => "uno"
  :produce   => "beans grapes peas"
  else       => ""
}

type Vocabulary { original: List<Text>, accepted: List<Text> }
  claim every word in @original { @accepted.has(word) }

const vocabularies: List<Vocabulary> = Subject.all.map(vocabulary_of)

const familiar: List<List<Text>> =
  Subject.all.map(subject => words_in(subject.file.cut_text("\n\n").0))

// Every word that a traveler on this subject accepts, in capitals and in alphabetical order.
pub fn Subject.words(self) -> [Text] {
  claim every word in @original_words() { result.has(word) }

  vocabularies[Int(self)].accepted
}

// The words by which a puzzle is judged to be fair.
pub fn Subject.original_words(self) -> [Text] { vocabularies[Int(self)].original }

// The words that a puzzle may be built from.
pub fn Subject.familiar_words(self) -> [Text] { familiar[Int(self)] }

fn vocabulary_of(subject: Subject) -> Vocabulary {
  original = words_in(kinds_of(subject).map(kind => kind.file).join(" "))
  added = words_in(kinds_of(subject).map(added_to).join(" ")).filter(word => not original.has(word))
  Vocabulary { accepted: (original + added).sorted(), original }
}

// Someone who's waiting for an animal would be happy with an owl or a crab.
fn kinds_of(subject: Subject) -> List<Subject> {
  if subject is :animal { [:animal, :bird, :sea_creature] } else { [subject] }
}

fn words_in(text: Str) -> List<Text> {
  var found = Set<Text>()
  for word in text.upper_ascii().words() { found.add(word) }
  found.keys().sorted()
}
