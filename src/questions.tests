import ../share/helpers { three_changes }
import ../share/orders { all_orders }
import ./workshop { workshop_of }

fn asked(workshop: Workshop) -> Text? {
  survey(workshop).question.map(it => Text(it.word.spelling))
}

// The six orders divide 3 and 3 on ken and on maki, 2, 2, 1 and 1 on keki, and 5 and 1 on take.
test "words are asked about from the most telling to the least, and mun never is" {
  var workshop = workshop_of(three_changes)
  for word in ["keki", "ken", "maki", "take"] {
    expect asked(workshop) == word
    workshop.declare_irregular(0, word, none)
  }

  expect asked(workshop) is none and workshop.remaining().size == 6
}

test "a word that only ruled-out orders disagree on isn't asked about" {
  var workshop = workshop_of(three_changes)
  workshop.choose(0, "keki", "kich")
  expect asked(workshop) is none and workshop.remaining().size == 2
}

// One order gives an a and then a tilde, and the other gives ã as a single character.
test "orders that only encode an accent differently don't disagree" {
  var workshop = workshop_of(["n > \u{303} / a _", "an > \u{e3}"])
  workshop.add_word(Word { spelling: "tan" })
  expect asked(workshop) is none
  workshop.choose(0, "tan", "t\u{e3}")
  expect workshop.remaining().size == 2
}

test "with the same worst case, the word with more forms wins" {
  expect best_of([division("a", [3, 3]), division("b", [3, 2, 1])])?.word.spelling == "b"
  expect best_of([division("a", [4, 1, 1]), division("b", [3, 3])])?.word.spelling == "b"
}

fn division(spelling: Str, sizes: [Int]) -> Division {
  branches = sizes.map(size => Branch { form: "", orders: all_orders(3)[..size] })
  Division { word: Word { spelling }, branches }
}

test "there's no question with no words, or with fewer than two changes" {
  expect asked(each(Workshop(), workshop_of([]), workshop_of(["e > i"]))) is none
}
