import ../share/helpers { phonology_of, three_changes, written }
import ../share/orders { all_orders }
import ../share/phonology { SoundChange }

const spellings: List<Spelling> = ["ken", "maki", "keki", "take", "mun"]

pub fn workshop_of(notations: [Str]) -> Workshop {
  Workshop { phonology: phonology_of(notations), words: spellings.map(it => Word { spelling: it }) }
}

// Unlike `choose`, this takes any answers at all.
pub fn with_answers(workshop: Workshop, answers: [Answer]) -> Workshop {
  Workshop { ..workshop, answers }
}

test "each choice narrows the orders, and taking it back restores them" {
  var workshop = workshop_of(three_changes)
  workshop.choose(0, "ken", "chin")
  workshop.choose(0, "maki", "mach")
  expect workshop.remaining() == [[1, 0, 2]]
  workshop.take_back("ken")
  expect workshop.remaining() == [[0, 1, 2], [0, 2, 1], [1, 0, 2]]
  workshop.remove_word("maki")
  expect workshop.remaining().size == 6
}

test "a form that only a ruled-out order gives is refused" {
  var workshop = workshop_of(three_changes)
  workshop.choose(0, "ken", "kin")
  expect workshop.choose(0, "take", "tach") fails e and e.message.contains("No order that's left")
}

fn accepting(edit workshop: Workshop, spelling: Spelling, form: Str, revision: Int = 0) {
  (grammar, orders) = (workshop.grammar(), workshop.remaining())
  left = workshop.add_accepted(revision, Word { spelling }, form, grammar, orders)
  expect left == workshop.remaining()
}

test "a word that comes with its form ends as one that's added and then chosen" {
  var together = workshop_of(three_changes), apart = workshop_of(three_changes)
  accepting(edit together, "kel", "chil")
  apart.add_word(Word { spelling: "kel" })
  apart.choose(0, "kel", "chil")
  expect together == apart and together.remaining().size == 3
}

test "a word isn't added with a form that it can't have, and she's told those that it can" {
  var workshop = workshop_of(three_changes)
  expect accepting(edit workshop, "kel", "kel") fails e
    and e.message == "*kel can't have that form. It can only be kil or chil."
  expect accepting(edit workshop, "a", "a") fails e and e.message.ends_with("only be ∅.")
  expect accepting(edit workshop, "ken", "ken") fails e and e.message.contains("already one of")
  expect accepting(edit workshop, "kel", "kil", revision: 1) fails e
    and e.message == outdated_screen
  expect workshop == workshop_of(three_changes)

  workshop.choose(0, "ken", "kin")
  expect accepting(edit workshop, "kel", "chil") fails e and e.message.ends_with("only be kil.")
}

test "an edit sets aside what no longer fits, and undoing it brings that back" {
  var workshop = workshop_of(three_changes)
  workshop.choose(0, "ken", "chin")
  workshop.choose(0, "maki", "mak")
  workshop.set_phonology(phonology_of(["k > s / _ i", "e > i", "V > / _ #"]))
  expect workshop.answers.map(it => it.verdict) == [:set_aside("chin"), :accepted("mak")]
  workshop.set_phonology(phonology_of(three_changes))
  expect workshop.answers.map(it => it.verdict) == [:accepted("chin"), :accepted("mak")]
  expect workshop.choose(0, "keki", "chik") fails e and e.message == outdated_screen
}

test "of two answers that no longer fit together, the older is kept" {
  var workshop = workshop_of(["k > ch / _ i, en", "e > i"])
  workshop.answers = [Answer { word: "ken", verdict: :accepted("chin") }]
  workshop.choose(0, "take", "taki")
  workshop.set_phonology(phonology_of(["k > ch / _ i", "e > i"]))
  expect workshop.answers.map(it => it.verdict) == [:accepted("chin"), :set_aside("taki")]
}

test "an answer that could come back doesn't push out an accepted one" {
  var workshop = workshop_of(["k > ch / _ i", "e > i"])
  workshop.choose(0, "ken", "chin")
  workshop.set_phonology(phonology_of(["e > i"]))
  workshop.choose(1, "take", "taki")
  workshop.set_phonology(phonology_of(["k > ch / _ i", "e > i"]))
  expect workshop.answers.map(it => it.verdict) == [:set_aside("chin"), :accepted("taki")]
}

test "saving the same sound changes doesn't outdate a screen" {
  var workshop = workshop_of(three_changes)
  workshop.set_phonology(phonology_of(three_changes))
  workshop.choose(0, "ken", "chin")
}

test "a form that was saved with a loose accent still fits after the upgrade" {
  Workshop { phonology, words, .. } = workshop_of(["n > \u{303} / V _", "e > i"])
  answers: List<Answer> = [
    Answer { word: "ken", verdict: :accepted("ki\u{303}") },
    Answer { word: "mun", verdict: :set_aside("mo\u{303}") },
    Answer { word: "take", verdict: :irregular("taka") },
  ]

  upgraded = Workshop.upgrade(WorkshopV1 { phonology, revision: 7, words, answers })
  expect upgraded.answers.map(it => it.verdict)
    == [:accepted("k\u{129}"), :set_aside("m\u{f5}"), :irregular("taka")]
  expect upgraded.remaining().size == 2 and upgraded.revision == 7 and upgraded.words == words
}

// ## Against a plain model

type Pick = Int where 0 <= it < 5
type Picks = List<Pick> where it.size <= 4

// A choice is of the form that some order gives, whether or not that order remains.
type Step =
  | choose(word: Pick, order: u8)
  | irregular(Pick)
  | take_back(Pick)
  | rewrite(Picks)
  | replace_change(position: u8, by: Pick)
  | restore_changes

const pool: [Str] = ["k > ch / _ i", "e > i", "V > / _ #", "k > g / V _ V", "a > e / _ Ci"]

// This leaves *ken → chin set aside, though it would fit.
const frees_an_answer: List<Step> = [
  :choose(0, 2),
  :rewrite([1]),
  :choose(3, 0),
  :rewrite([0, 1]),
  :take_back(3),
]

test "whatever the author does, her answers and the remaining orders are the model's" (
  secret: u8,
  steps: List<Step>,
) {
  var workshop = workshop_of(three_changes), model = List<Answer>()

  // With several answers to begin with, an edit often has to choose between them.
  several = List.filled_by(4, at => Step.choose(Pick(at), secret))
  for step in each(List<Step>(), several, frees_an_answer) + steps {
    model = answers_after(step, model, workshop.phonology)
    take_step(edit workshop, step) catch e { expect e.kind is :invalid }
    expected = orders_giving(model, workshop.phonology)
    expect workshop.answers == model
    expect workshop.remaining() == expected and not expected.is_empty()
    expect spellings.all(word => workshop.answers.count(it => it.word == word) <= 1)

    var renamed = copy workshop, phonology = copy workshop.phonology
    for edit change in phonology.changes { change.name = "Renamed" }
    renamed.set_phonology(phonology)
    expect renamed.answers == model and renamed.remaining() == expected
  }
}

fn take_step(edit workshop: Workshop, step: Step) {
  match step {
    :choose(at, order) => {
      form = form_under(order, spellings[at], workshop.phonology)
      workshop.choose(workshop.revision, spellings[at], form)
    }
    :irregular(at) => workshop.declare_irregular(workshop.revision, spellings[at], none)
    :take_back(at) => workshop.take_back(spellings[at])
    else => workshop.set_phonology(phonology_after(step, workshop.phonology))
  }
}

fn form_under(order: u8, word: Str, phonology: Phonology) -> Text {
  possible = all_orders(phonology.changes.size)
  Grammar(phonology).evolve(word, possible[order % possible.size])
}

fn phonology_after(step: Step, phonology: Phonology) -> Phonology {
  match step {
    :rewrite(picks) => phonology_of(picks.map(it => pool[it]))
    :restore_changes => phonology_of(three_changes)
    :replace_change(position, pick) if not phonology.changes.is_empty() => {
      var changes: List<SoundChange> = phonology.changes
      changes[position % changes.size] = written(pool[pick])
      Phonology { ..phonology, changes }
    }
    else => phonology
  }
}

fn answers_after(step: Step, answers: [Answer], phonology: Phonology) -> List<Answer> {
  new = match step {
    :choose(at, order) => Answer {
      word: spellings[at],
      verdict: :accepted(form_under(order, spellings[at], phonology)),
    }
    :irregular(at) => Answer { word: spellings[at], verdict: :irregular(none) }
    :take_back(at) => return answers.filter(it => it.word != spellings[at])
    else => {
      edited = phonology_after(step, phonology)
      return if edited == phonology { answers } else { answers_after_edit(answers, edited) }
    }
  }

  wanted = answers.filter(it => it.word != new.word) + [new]
  is_open = answers.all(it => it.word != new.word or it.verdict is :set_aside(_))
  if is_open and not orders_giving(wanted, phonology).is_empty() { wanted } else { answers }
}

// As README.md has it: the accepted answers from the oldest on, and then those that were set aside.
fn answers_after_edit(answers: [Answer], phonology: Phonology) -> List<Answer> {
  var kept = List<Answer>(), verdicts = Map<Text, Verdict>()
  for answer in answers.sorted_by(it => it.verdict is :set_aside(_)) {
    if answer.verdict is :accepted(form) | :set_aside(form) {
      wanted = kept + [Answer { word: answer.word, verdict: :accepted(form) }]
      is_kept = not orders_giving(wanted, phonology).is_empty()
      if is_kept { kept = wanted }
      verdicts[answer.word] = if is_kept { :accepted(form) } else { :set_aside(form) }
    }
  }

  answers.map(it => Answer { word: it.word, verdict: verdicts.get(it.word) else it.verdict })
}

fn orders_giving(answers: [Answer], phonology: Phonology) -> List<Order> {
  grammar = Grammar(phonology)
  var left = all_orders(phonology.changes.size)
  for answer in answers {
    if answer.verdict is :accepted(form) {
      left.retain(order => grammar.evolve(answer.word, order) == form)
    }
  }

  left
}
