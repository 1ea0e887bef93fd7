// Every apostrophe counts as ', except in a language that an earlier release saved with ʼ or ʻ.
import calls { Edit, Seen }
import test_tabs { css }
import server/backend { fake_user }
import server/private_rows { Private }
import server/rules as server_rules
import server/saved_state { act_as }
import server/scenarios { TestClient }
import ../share/helpers { phonology_of, written }
import ../share/verdicts { Answer }
import ../share/vocabulary { Word }
import ./account { joined, signed_in }
import ./changes
import ./main { play }
import ./people
import ./progress
import ./scene_helpers { add_in_dialog, adding, started_by, table_rows, told, with_sample }
import ./state { Language, Suggestion, database, store_options }
import ./state_helpers { Way, enter, holding, opened }
import ./suggestions
import ./words
import ./workshop { Workshop, with_answers }

// These look alike, so they're spelled out.
const ipa = "\u{2bc}"
const okina = "\u{2bb}"

const voicing = "k > g / V _ V"

test "a word that's pasted with IPA's apostrophe meets a change, however that was typed"
    with scenarios, test_tabs {
  in_change = each("’", ipa)
  play(() => {
    ann = joined("ann")
    id = started_by(ann)
    for change in ["k{in_change} > k", voicing] {
      ann.send(Server.changes.add(id, written(change)))
    }

    tab = add_in_dialog(ann, id, "ak{ipa}a")
    expect table_rows(tab) == ["*ak'a |  | aga, aka | Open"]
    tab.click("Workshop")
    expect tab.texts(css(".headword")) == ["*ak'a"]
    expect tab.texts(css(".choice h3")) == ["aga", "aka"]
    for twin in ["ak’a", "ak{okina}a"] {
      expect add_in_dialog(ann, id, twin).is_visible("Line 1: *ak'a is already one of the words.")
    }
  })
}

test "a word and its form may have different apostrophes" with scenarios, test_tabs {
  play(() => {
    ann = joined("ann")
    tab = add_in_dialog(ann, with_sample(ann), "ma’a > ma{ipa}a")
    expect table_rows(tab)[12..] == ["*ma'a |  | ma'a | Accepted"]
  })
}

test "an irregular word's form is kept as it's typed, and doesn't keep the apostrophes apart"
    with scenarios, test_tabs {
  play(() => {
    ann = joined("ann")
    id = with_sample(ann)
    tab = ann.open_tab("/languages/{id}/words/maki")
    tab.click("Declare it irregular")
    tab.type("Its modern form (optional)", " Ma^k{ipa}i ")
    tab.click("Declare")
    expect tab.is_visible("It became Ma^k{ipa}i, whatever the sound changes would make of it.")
    ann.send(Server.words.add(id, "ak{ipa}a"))
    saved = ann.send(Server.progress.of(id))
    expect saved.answers[0].verdict == :irregular("Ma^k{ipa}i") and saved.orders.size == 120
    expect saved.entries[12].word == "ak'a"
  })
}

table Key    | text: Str {
  apostrophe | "'"
  k          | "k"
  a          | "a"
  tilde      | "\u{303}"
  space      | " "
}

type Keys = List<Key> where it.size <= 3

// Every place where this could be typed.
fn ways_to_enter(typed: Str) -> List<Way> {
  in_each_field = ["{typed} > t", "k' > {typed}", "a > o / {typed} _", "a > o / _ {typed}"]
  elsewhere: List<Way> = [
    :in_list(typed),
    :with_forms("s{typed} > s{typed}"),
    :with_forms("sk' > s{typed}"),
    :tried(typed),
    :suggested(typed),
    :in_class("C", "t {typed}"),
  ]

  elsewhere + in_each_field.map(it => Way.in_change(it)) + in_each_field.map(it => Way.in_edit(it))
}

// The refusal, or else the words, forms and suggestions that she then sees.
fn outcome(way: Way) -> List<Text> {
  var db = holding(Workshop(phonology: phonology_of(["a > e / C _"]), words: [
    Word { spelling: "ak'a" },
    Word { spelling: "k'" },
  ]))

  enter(way, edit db) catch calls.CallError(refusal) { return [refusal.message] }
  opened(db).entries.map(it => "{it.word} {it.forms.join(" ")}")
    + suggestions.list(fake_user("ann"), db, "1").map(it => it.word)
}

test "wherever sounds are typed, every apostrophe does what ' does" (before: Keys, after: Keys) {
  typed = (before + [Key.apostrophe] + after).map(it => Text(it.text)).join("")
  retyped = typed.replace("'", each("’", "‘", ipa, okina))
  expect ways_to_enter(retyped).map(outcome) == ways_to_enter(typed).map(outcome)
}

test "what the page foretells is the same with every apostrophe" with scenarios, test_tabs {
  typed = "k{each("'", "’", ipa, okina)}"
  play(() => {
    ann = joined("ann")
    id = started_by(ann)
    ann.send(Server.changes.add(id, written("a > e / C _")))
    ann.send(adding(id, "k'a > k'a", revision: 1))
    tab = ann.open_tab("/languages/{id}/suggestions")
    tab.type("Old word", "{typed}ata")
    expect tab.texts(css(".preview strong")) == ["k'ate"]

    warning = "This would set aside *k'a → k'a, which no remaining order would give."
    tab.click("Sound changes")
    tab.click("Edit the classes")
    tab.type("Sounds in class 2", typed)
    expect told(tab) == [warning]
    tab.click("Cancel")
    tab.click("Edit a > e")
    tab.type("After", typed)
    expect tab.texts(css(".preview p"))
      == ["a → e / k'_", "a becomes e after k'", "*k'a → k'e", warning]
    tab.click("Save")
    expect tab.count(css("dialog")) == 0
    expect ann.send(Server.progress.of(id)).answers[0].verdict == :set_aside("k'a")
  })
}

// ## Saved by an earlier release

fn saved_with(apostrophe: Str, spellings: [Text]) -> Workshop {
  Workshop(
    phonology: phonology_of(["k{apostrophe} > k", voicing]),
    words: spellings.map(it => Word { spelling: it }),
  )
}

fn saved_with_ejective() -> Workshop {
  phonology = phonology_of(["t > t{ipa} / _ a"])
  workshop = Workshop(phonology: phonology, words: [Word { spelling: "ta" }])
  with_answers(workshop, [Answer { word: "ta", verdict: :accepted("t{ipa}a") }])
}

// No call makes such languages now, so this puts them in the store before the server starts.
fn save_earlier_languages() {
  with saved_state.Store = database.open(store_options) {
    people.add_first_admin()
    database.change(server_rules.no_caller(), (db, tx) => {
      admin = db.names.all().keys()[0]
      act_as(edit tx, admin)
      answer = Answer { word: "ak{ipa}a", verdict: :accepted("aka") }
      for (id, workshop) in [
        ("mixed", saved_with("’", ["ak{ipa}a", "ak'a"])),
        ("ipa", with_answers(saved_with(ipa, ["ak{ipa}a"]), [answer])),
        ("ejective", saved_with_ejective()),
      ] {
        db.languages.insert(id, Private(admin, Language { name: id, description: "", workshop }))
      }
    })

    database.close()
  }
}

fn main_with_earlier_languages() -> u8 {
  save_earlier_languages() catch e { panic("{e}") }
  main.main()
}

fn play_as_earlier_author(scene: fn(TestClient)) {
  settings: [Str] = ["ADMIN_EMAIL=admin@example.com", "ADMIN_PASSWORD=a-password"]
  scenarios.run(main_with_earlier_languages, settings: settings, () => scene(signed_in("admin")))
}

test "a language that was saved with both apostrophes keeps them apart" with scenarios, test_tabs {
  play_as_earlier_author(author => {
    tab = author.open_tab("/languages/mixed/words")
    expect table_rows(tab) == ["*ak{ipa}a |  | ak{ipa}a | Predicted", "*ak'a |  | aga, aka | Open"]
    tab.click("Workshop")
    expect tab.is_visible("2 of 2 orders left") and tab.texts(css(".headword")) == ["*ak'a"]
  })
}

test "a language that was saved with IPA's apostrophe keeps its answer, and takes more such words"
    with scenarios, test_tabs {
  play_as_earlier_author(author => {
    tab = add_in_dialog(author, "ipa", "ik{ipa}a")
    expect table_rows(tab) == ["*ak{ipa}a |  | aka | Accepted", "*ik{ipa}a |  | ika | Predicted"]
    expect author.send(Server.progress.of("ipa")).orders.size == 1
  })
}

test "such a language keeps both letters apart wherever they're typed, and the page foretells that"
    with scenarios, test_tabs {
  play_as_earlier_author(author => {
    tab = author.open_tab("/languages/ipa/suggestions")
    tab.type("Old word", "uk{okina}a")
    expect tab.texts(css(".preview strong")) == ["uk{okina}a"]
    tab.click("Add to the words")
    tab.click("Sound changes")
    tab.click("Edit k > g")
    tab.type("Sound", "k{okina}")
    expect tab.texts(css(".preview .word")) == ["*uk{okina}a → uga"]
    tab.click("Save")
    author.send(adding("ipa", "ok{ipa}{okina}a > ok{okina}a", revision: 1))
    expect author.send(Server.progress.of("ipa")).entries[1].forms == ["uga"]
  })
}

test "retyping the last one sets aside an answer that has it, which doesn't keep them apart"
    with scenarios, test_tabs {
  play_as_earlier_author(author => {
    tab = author.open_tab("/languages/ejective/changes")
    tab.click("Edit t > t{ipa}")
    tab.type("Becomes", "t'")
    expect told(tab) == ["This would set aside *ta → t{ipa}a, which no remaining order would give."]
    tab.click("Save")
    author.send(Server.words.add("ejective", "ak{ipa}a"))
    saved = author.send(Server.progress.of("ejective"))
    expect saved.answers == [Answer { word: "ta", verdict: :set_aside("t{ipa}a") }]
    expect saved.orders.size == 1 and saved.entries[0].forms == ["t'a"]
    expect saved.entries[1].word == "ak'a"
  })
}

test "a language keeps them apart for just as long as a word, class or change has one" {
  (ann, letter) = (fake_user("ann"), each(ipa, okina))
  place = each("word", "class", "change", "name", "meaning")
  var workshop = saved_with("'", ["ta"])
  was = copy workshop.phonology
  match place {
    "word" => workshop.words[0].spelling = "t{letter}a"
    "class" => workshop.phonology.classes[1].members = "t{letter}"
    "change" => workshop.phonology.changes[1].followed_by = letter
    "name" => workshop.phonology.changes[1].name = "Ka{letter}u"
    else => workshop.words[0].meaning = "Ka{letter}u"
  }

  var db = holding(workshop)
  typed = "a{ipa}a{okina}"
  words.add(ann, edit db, "1", typed)
  expect opened(db).entries[1].word == if place is "name" | "meaning" { "a'a'" } else { typed }

  for entry in opened(db).entries {
    words.remove(ann, edit db, "1", entry.word, Seen.of(entry.verdict))
  }

  now = opened(db).phonology
  _ = changes.set_classes(ann, edit db, "1", Edit.of(now.classes, was.classes))
  changes.remove(ann, edit db, "1", Seen.of(now.changes[1]))
  words.add(ann, edit db, "1", typed)
  expect opened(db).entries.map(it => it.word) == ["a'a'"]
}

test "a suggestion that was saved with IPA's apostrophe is read as its language reads that" {
  (in_change, word) = each(("'", "ak'a"), (ipa, "ak{ipa}a"))
  var db = holding(saved_with(in_change, [])), tx = saved_state.fake_tx("ann", Moment.epoch())
  (ann, made) = (fake_user("ann"), Suggestion { spelling: "ak{ipa}a", meaning: "", note: "" })
  db.suggestions.insert(("1", "a"), Private("bo", made))
  expect suggestions.list(ann, db, "1").map(it => it.word) == [word]
  expect suggestions.suggest(ann, edit db, edit tx, "1", word, "", "") fails calls.CallError(e)
    and e.message.contains("already been suggested")
  suggestions.adopt(ann, edit db, "1", "a")
  expect opened(db).entries.map(it => "{it.word}: {it.forms.join(" ")}") == ["{word}: aga aka"]
}
