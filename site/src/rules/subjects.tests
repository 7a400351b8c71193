expect words_in("owl ant\n\nbee owl\n") == ["ANT", "BEE", "OWL"]

test "every word has three to seven letters, all from A to Z" {
  for word in each(Subject.all).words() {
    expect 3 <= word.size <= 7 and word.bytes.all(letter => letter is 'A'..='Z')
  }
}

test "a subject accepts all of its familiar words, and some rarer ones" {
  subject = each(Subject.all)
  expect subject.familiar_words().all(word => subject.words().has(word))
  expect 25 <= subject.familiar_words().size < subject.words().size
}

test "birds and sea creatures are animals, but not the other way round" {
  expect Subject.animal.words().has("OWL") and Subject.animal.words().has("CRAB")
  expect not Subject.bird.words().has("CAT")
}
