import ./orders { all_orders, phonology_of, three_changes }

fn marked(pieces: [Piece]) -> Text {
  pieces.map(it => if it.is_marked { "[{it.sound}]" } else { it.sound }).join("")
}

test "each step marks the sounds that go and come, as the word grows and shrinks" {
  grammar = Grammar(phonology_of(["e > ie", "k > / _ i", "p > f"]))
  expect steps(grammar, "keke", [0, 2, 1]).map(it => "{marked(it.before)} {marked(it.after)}")
    == ["k[e]k[e] k[i][e]k[i][e]", "kiekie kiekie", "[k]ie[k]ie ieie"]
  expect stages(grammar, "keke", [0, 2, 1]) == ["kiekie", "ieie"]
}

type Letter = a | e | i | k | c | h

test "a history ends in the form that its order gives" (letters: List<Letter>) {
  grammar = Grammar(phonology_of(three_changes))
  word = letters.map(it => Text(it.name)).join("")
  for order in all_orders(3) {
    expect (stages(grammar, word, order).last() else word) == grammar.evolve(word, order)
  }
}

test "a history spells a loose accent as the modern form does" {
  grammar = Grammar(phonology_of(["n > \u{303} / a _"]))
  expect stages(grammar, "tan", [0]) == ["t\u{e3}"] and grammar.evolve("tan", [0]) == "t\u{e3}"
}
