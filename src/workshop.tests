import ../share/orders { all_orders, phonology_of, three_changes }

const spellings: List<Spelling> = ["ken", "maki", "keki", "take", "mun"]

pub fn workshop_of(notations: [Str]) -> Workshop {
  Workshop { phonology: phonology_of(notations), words: spellings.map(it => Word { spelling: it }) }
}

test "each choice narrows the orders, and taking it back restores them" {
  var workshop = workshop_of(three_changes)
  workshop.choose(0, "ken", "chin")
  workshop.choose(0, "maki", "mach")
  expect workshop.remaining() == [[1, 0, 2]]
  workshop.take_back("ken")
  expect workshop.remaining() == [[0, 1, 2], [0, 2, 1], [1, 0, 2]]
  workshop.remove_word("maki")
  expect workshop.remaining().size == 6
}

test "a form that only a ruled-out order gives is refused" {
  var workshop = workshop_of(three_changes)
  workshop.choose(0, "ken", "kin")
  expect workshop.choose(0, "take", "tach") fails e and e.message.contains("No order that's left")
}

test "an edit sets aside what no longer fits, and undoing it brings that back" {
  var workshop = workshop_of(three_changes)
  workshop.choose(0, "ken", "chin")
  workshop.choose(0, "maki", "mak")
  workshop.set_phonology(phonology_of(["k > s / _ i", "e > i", "V > / _ #"]))
  expect workshop.answers.map(it => it.verdict) == [:set_aside("chin"), :accepted("mak")]
  workshop.set_phonology(phonology_of(three_changes))
  expect workshop.answers.map(it => it.verdict) == [:accepted("chin"), :accepted("mak")]
  expect workshop.choose(0, "keki", "chik") fails e and e.message == outdated_screen
}

test "of two answers that no longer fit together, the older is kept" {
  var workshop = workshop_of(["k > ch / _ i, en", "e > i"])
  workshop.answers = [Answer { word: "ken", verdict: :accepted("chin") }]
  workshop.choose(0, "take", "taki")
  workshop.set_phonology(phonology_of(["k > ch / _ i", "e > i"]))
  expect workshop.answers.map(it => it.verdict) == [:accepted("chin"), :set_aside("taki")]
}

test "an answer that could come back doesn't push out an accepted one" {
  var workshop = workshop_of(["k > ch / _ i", "e > i"])
  workshop.choose(0, "ken", "chin")
  workshop.set_phonology(phonology_of(["e > i"]))
  workshop.choose(1, "take", "taki")
  workshop.set_phonology(phonology_of(["k > ch / _ i", "e > i"]))
  expect workshop.answers.map(it => it.verdict) == [:set_aside("chin"), :accepted("taki")]
}

test "saving the same sound changes doesn't outdate a screen" {
  var workshop = workshop_of(three_changes)
  workshop.set_phonology(phonology_of(three_changes))
  workshop.choose(0, "ken", "chin")
}

type Pick = Int where 0 <= it < 5
type Step = choose(Pick, u8) | irregular(Pick) | take_back(Pick) | rewrite(Pick, Pick, Pick)

const pool: [Str] = ["k > ch / _ i", "e > i", "V > / _ #", "k > g / V _ V", "a > e / _ Ci"]

test "whatever the author does, just the orders that give her words remain, and some do" (
  steps: List<Step>,
) {
  var workshop = workshop_of(three_changes)
  for step in steps {
    take_step(edit workshop, step) catch e { expect e.kind is :invalid }
    var expected = all_orders(3)
    grammar = workshop.grammar()
    for word in spellings {
      expect workshop.answers.count(it => it.word == word) <= 1
      if workshop.verdict_on(word) is some(:accepted(form)) {
        expected.retain(order => grammar.evolve(word, order) == form)
      }
    }

    expect workshop.remaining() == expected and not expected.is_empty()
  }
}

fn take_step(edit workshop: Workshop, step: Step) {
  match step {
    :choose(at, order) => {
      form = workshop.grammar().evolve(spellings[at], all_orders(3)[order % 6])
      workshop.choose(workshop.revision, spellings[at], form)
    }
    :irregular(at) => workshop.declare_irregular(workshop.revision, spellings[at], none)
    :take_back(at) => workshop.take_back(spellings[at])
    :rewrite(a, b, c) => workshop.set_phonology(phonology_of([pool[a], pool[b], pool[c]]))
  }
}
