import ./helpers { phonology_of, three_changes }
import ./orders { all_orders }
import ./phonology { Phonology, SoundClass }

fn marked(pieces: [Piece]) -> Text {
  pieces.map(it => if it.is_marked { "[{it.sound}]" } else { it.sound }).join("")
}

test "each step marks the sounds that go and come, as the word grows and shrinks" {
  grammar = Grammar(phonology_of(["e > ie", "k > / _ i", "p > f"]))
  expect steps(grammar, "keke", [0, 2, 1]).map(it => "{marked(it.before)} {marked(it.after)}")
    == ["k[e]k[e] k[i][e]k[i][e]", "kiekie kiekie", "[k]ie[k]ie ieie"]
  expect stages(grammar, "keke", [0, 2, 1]) == ["kiekie", "ieie"]
}

type Letter = a | e | i | k | c | h

test "a history ends in the form that its order gives" (letters: List<Letter>) {
  grammar = Grammar(phonology_of(three_changes))
  word = letters.map(it => Text(it.name)).join("")
  for order in all_orders(3) {
    expect (stages(grammar, word, order).last() else word) == grammar.evolve(word, order)
  }
}

test "a history spells a loose accent as the modern form does" {
  grammar = Grammar(phonology_of(["n > \u{303} / a _"]))
  expect stages(grammar, "tan", [0]) == ["t\u{e3}"] and grammar.evolve("tan", [0]) == "t\u{e3}"
}

test "a dot lasts through the stages, but isn't in the modern form" {
  grammar = Grammar(phonology_of(["k > h / s _", "a > e / _ #", "a > o"]))
  expect stages(grammar, "aska", [0, 1, 2]) == ["as·ha", "as·he", "oshe"]
}

test "a step that only makes two sounds one isn't shown as no change" {
  grammar = Grammar(phonology_of(["k > h / s _", "s h > sh 0"]))
  expect steps(grammar, "aska", [0, 1]).map(it => (dotted(it.after), it.has_effect()))
    == [("as·ha", true), ("asha", true)]
}

test "a saved loose accent gets no dot, and doesn't shift the ones after it" {
  phonology = phonology_of(["n k > \u{303} h"])
  classes = phonology.classes + [SoundClass { name: "D", members: "ãi" }]
  after = steps(Grammar(Phonology { ..phonology, classes }), "taniska", [0])[0].after
  expect dotted(after) == "tã·is·ha"
}
