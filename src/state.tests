// These tests break each rule in `State.rules` on purpose. The mutations never do, so nothing else
// would notice if a rule were weakened or removed.
import ../share/helpers { phonology_of }
import ../share/verdicts { Answer }
import ../share/vocabulary { Word }
import ./workshop { with_answers }

fn is_allowed(user_id: Str, role: Int = 0, make_edit: fn(edit State)) -> Bool {
  broken_rule(user_id, role, make_edit) is none
}

// Returns the first rule that stops `user_id` from making this edit, in a State in which Ann has
// a language with an open link, Bo and Di as collaborators, and a suggestion from Bo. She has
// another whose link is off.
fn broken_rule(user_id: Str, role: Int = 0, make_edit: fn(edit State)) -> Text? {
  var before = State {}
  before.languages.insert("1", Private("ann", Language {
    name: "Keshi",
    description: "",
    invitation_code: "code",
  }))

  before.languages.insert("closed", language_by("ann"))
  before.collaborators.insert(("1", "bo"), Moment.epoch())
  before.collaborators.insert(("1", "di"), Moment.epoch())
  before.suggestions.insert(("1", "a"), suggestion_by("bo"))
  var after = copy before, tx = saved_state.fake_tx(user_id, Moment.epoch(), role)
  make_edit(edit after)
  saved_state.run_rules(before, after, edit tx)
  tx.broken_rule.map(it => Text(it.text()))
}

test "only staff can set someone else's name" {
  expect is_allowed("ann", current => current.names.put("ann", "Ann"))
  expect not is_allowed("bo", current => current.names.put("ann", "Ann"))
  expect is_allowed("bo", Role.staff.rank(), current => current.names.put("ann", "Ann"))
}

test "only its author can change a language" {
  expect is_allowed("ann", current => current.languages.put("1", language_by("ann", "Renamed")))
  expect is_allowed("ann", current => delete_language(edit current))
  expect broken_rule("bo", current => delete_language(edit current))
    == "only its author can change a language"
  expect not is_allowed("bo", current => current.languages.put("2", language_by("ann")))

  edited = language_by(each("ann", "bo"), "Renamed")
  expect not is_allowed("bo", current => current.languages.put("1", edited))
}

test "an edit of the sound changes gets a new revision" {
  var edited = Workshop(), rewound = Workshop()
  edited.phonology.classes = []
  expect not may_save(edited)
  edited.revision = 1
  expect may_save(edited)
  rewound.revision = -1
  expect not may_save(rewound)
}

test "a language that has no ʼ or ʻ never gets one" {
  (sound, is_taken) = each(("k'", true), ("k\u{2bc}", false), ("k\u{2bb}", false))
  expect may_save(answered([sound], [])) == is_taken
  var classed = Workshop()
  classed.revision = 1
  classed.phonology.classes[1].members = sound
  expect may_save(classed) == is_taken
  for notation in ["? > g", "g > ?", "a > o / ? _", "a > o / _ ?"] {
    var changed = Workshop(phonology: phonology_of([notation.replace("?", sound)]))
    changed.revision = 1
    expect may_save(changed) == is_taken
  }
}

test "some order gives every accepted word" {
  expect may_save(answered(["ken"], [("ken", "ken")]))
  expect not may_save(answered(["ken"], [("ken", "chin")]))
}

test "the classes and changes go with the stress setting" {
  var edited = Workshop()
  edited.revision = 1
  edited.phonology.stress = :first
  expect may_save(edited)
  edited.phonology.classes = []
  expect not may_save(edited)
}

test "words differ, and each answer is the only one for a word" {
  expect may_save(answered(["ken", "mun"], [("mun", "mun"), ("ken", "ken")]))
  expect not may_save(answered(["ken", "ken"], []))
  expect not may_save(answered(["ken"], [("mun", "mun")]))
  expect not may_save(answered(["ken", "mun"], [("ken", "ken"), ("ken", "ken")]))
}

test "each collaborator and suggestion belongs to a language" {
  expect not is_allowed("cy", current => current.collaborators.put(("2", "cy"), Moment.epoch()))
  expect not is_allowed("ann", current => {
    delete_language(edit current)
    current.collaborators.put(("1", "bo"), Moment.epoch())
  })

  expect not is_allowed("ann", current => {
    delete_language(edit current)
    current.suggestions.put(("1", "a"), suggestion_by("bo"))
  })
}

test "collaborators join by themselves, and only the author removes another" {
  caller = each("ann", "bo", "cy")
  expect is_allowed(caller, current => current.collaborators.put(("1", "cy"), Moment.epoch()))
    == (caller == "cy")
  expect is_allowed(caller, current => current.collaborators.remove(("1", "bo")))
    == (caller != "cy")
}

test "nobody joins a language whose link is off" {
  expect broken_rule("cy", current => current.collaborators.put(("closed", "cy"), Moment.epoch()))
    == "nobody joins a language whose link is off"
}

test "nobody suggests a word in another's name, or to a language that they haven't joined" {
  (caller, named) = (each("ann", "bo", "cy"), each("bo", "cy"))
  expect is_allowed(caller, current => current.suggestions.put(("1", "b"), suggestion_by(named)))
    == (caller == "bo" and named == "bo")
}

test "a suggestion is changed only by the author, or the collaborator who made it" {
  caller = each("ann", "bo", "cy", "di")
  expect is_allowed(caller, current => current.suggestions.remove(("1", "a")))
    == (caller is "ann" | "bo")
}

test "the author can decline a suggestion, but not put other words in its maker's mouth" {
  made = Suggestion { spelling: "keki", meaning: "", note: "" }
  edited = each(
    Suggestion { ..made, is_declined: true },
    Suggestion { ..made, spelling: "sol" },
    Suggestion { ..made, meaning: "gull" },
    Suggestion { ..made, note: "Ann is right." },
  )

  expect is_allowed("ann", current => current.suggestions.put(("1", "a"), Private("bo", edited)))
    == edited.is_declined
}

fn suggestion_by(person: Str) -> Private<Suggestion> {
  Private(person, Suggestion { spelling: "keki", meaning: "", note: "" })
}

fn delete_language(edit current: State) {
  current.languages.remove("1")
  for key in current.collaborators.all().keys() { current.collaborators.remove(key) }
  current.suggestions.remove(("1", "a"))
}

fn answered(spellings: [Str], forms: [(Str, Str)]) -> Workshop {
  with_answers(
    Workshop(words: spellings.map(it => Word { spelling: it })),
    forms.map(((word, form)) => Answer { word, verdict: :accepted(form) }),
  )
}

fn may_save(workshop: Workshop) -> Bool {
  language = Private("ann", Language { name: "Keshi", description: "", workshop })
  is_allowed("ann", current => current.languages.put("1", language))
}

fn language_by(author: Str, name: LanguageName = "Keshi") -> Private<Language> {
  Private(author, Language { name, description: "" })
}
