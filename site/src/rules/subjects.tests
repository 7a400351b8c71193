expect words_in("owl ant\n\nbee owl\n") == ["ANT", "BEE", "OWL"]

test "every word has three to seven letters, all from A to Z" {
  for word in each(Subject.all).words() {
    expect 3 <= word.size <= 7 and word.bytes.all(letter => letter is 'A'..='Z')
  }
}

test "a subject accepts all of its familiar words, and some rarer ones" {
  subject = each(Subject.all)
  expect subject.familiar_words().all(word => subject.words().has(word))
  expect 25 <= subject.familiar_words().size < subject.words().size
}

test "birds and sea creatures are animals, but not the other way round" {
  expect Subject.animal.words().has("OWL") and Subject.animal.words().has("CRAB")
  expect not Subject.bird.words().has("CAT")
}

test "the added words are accepted, though no puzzle is built or judged by them" {
  (subject, added) = each(
    (Subject.animal, "CARP PIKE GUPPY MINNOW"),
    (Subject.body_part, "ARMS EARS EYES HIPS LEGS LIPS RIBS TOES HANDS KNEES LUNGS"),
    (Subject.produce, "PEAS BEANS GRAPES"),
    (Subject.game, "UNO"),
  )

  for word in added.words() {
    expect subject.words().has(word) and not subject.original_words().has(word)
  }
}
