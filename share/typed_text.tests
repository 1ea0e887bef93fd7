test "a word is read without its asterisk or its capitals" {
  expect read_spelling(" *Kita ", :alike) == "kita"
  expect read_spelling("ʔaŋʷe", :alike) == "ʔaŋʷe"
  expect read_spelling(each("", "*", "two words", "k1ta", "ka#", "a/b", ".."), :alike) is none
  expect read_spelling("a".repeat(24), :alike) is not none
    and read_spelling("a".repeat(25), :alike) is none
}

test "accents and apostrophes are the same however they're typed" {
  expect read_spelling("ke\u{301}", :alike) == "k\u{e9}"
  expect read_spelling("ka’a", :alike) == "ka'a"
  expect read_spelling("‘ana", :alike) == "'ana"
}

test "^ is read as the stress mark, which can't carry an accent" {
  expect read_spelling(each("kamin^a", "*Kaminˈa"), :alike) == "kaminˈa"
  typed = each("ka^\u{303}", "kaˈ\u{303}")
  expect read_spelling(typed, :alike) is none and spelling_advice(typed, :alike) == accent_advice
}
