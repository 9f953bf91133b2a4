fn kinds(words: [Word]) -> List<Kind> { words.map(word => word.kind) }

test "words are cut at spaces and commas, and keep their spelling" {
  words = words_in(" A  BIG,dusty\u{a0}orb, ")
  expect words.map(word => word.text()) == ["A", "BIG", ",", "dusty", "orb", ","]
  expect kinds(words)
    == [:article, :adjective(:size(:large)), :comma, :adjective(:shine(:dull)), :unknown, :comma]
  expect words_in("").is_empty()
}

test "each feature is known by the word that the curator uses for it" {
  for feature in each(Sense.all).features() {
    expect words_in(feature.word()).map(word => word.feature()) == [some(feature)]
  }
}

test "`my` counts as `the` only straight before a known place" {
  expect kinds(words_in("My bed")) == [:the, :place(:bedroom)]
  expect words_in(each("my aunt", "my floor", "my big bed", "my, bed"))[0].kind == :my
  expect without_commas(words_in("my, bed"))[0].kind == :the
}

test "`to` is a preposition only after `next` or `close`" {
  expect words_in(each("next to", "Close TO"))[1].kind == :preposition(:faint)
  expect words_in("key to")[1].kind == :to
}

test "a word in double quotes is known only once they're left out" {
  words = words_in(`my " "bed"`)
  expect kinds(words) == [:my, :unknown, :unknown]
  expect without_quotes(words).map(word => (word.text(), word.kind))
    == [("my", :the), ("bed", :place(:bedroom))]
}
