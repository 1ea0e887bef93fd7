import ./phonology { usual_classes }

test "several letters are one sound only if a class lists them" {
  expect split("chasha", digraphs(usual_classes)) == ["ch", "a", "sh", "a"]
  expect split("cha", []) == ["c", "h", "a"]
  expect split("tshats", digraphs([SoundClass { name: "C", members: "ts, tsh" }]))
    == ["tsh", "a", "ts"]
}

test "an accent stays with its letter" {
  expect split("ɛ\u{303}ts\u{32a}", ["ts"]) == ["ɛ\u{303}", "t", "s\u{32a}"]
}

test "splitting loses nothing" (text: Text) {
  expect split(text, digraphs(usual_classes)).join("") == text
}
