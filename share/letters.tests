test "an accent is loose unless it follows a letter, or another accent on one" {
  expect has_loose_accent(
    each("~", "~a", "a ~", "a,~", "*~a", "a-~", "'~", "\u{3164}~").replace("~", "\u{303}")
  )
  expect not has_loose_accent(
    each("", "a~", "ɛ~\u{301}", "A~", "t\u{361}s", "aː~", "कि").replace("~", "\u{303}")
  )
}
