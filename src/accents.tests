// An accent needs a letter before it, but what an earlier release saved with one goes on working.
import calls { Edit }
import test_tabs { css }
import unicode
import server/backend { fake_user }
import server/private_rows { Private }
import server/scenarios
import ../share/helpers { phonology_of, written }
import ../share/history
import ../share/orders { Grammar }
import ../share/phonology { Phonology, SoundChange, SoundClass, usual_classes }
import ../share/verdicts { Answer }
import ../share/vocabulary { Word }
import ./account { joined }
import ./changes
import ./main { play }
import ./scene_helpers { collaborator, started_by }
import ./state { State, Suggestion }
import ./state_helpers { Way, enter, holding, opened }
import ./suggestions
import ./words
import ./workshop { Workshop, with_answers }

test "a lone tilde is refused wherever sounds are typed, and a tilde on a letter is taken"
    with scenarios {
  (typed, is_taken) = each(("\u{303}", false), ("a\u{303}", true))
  play(() => {
    ann = joined("ann")
    id = started_by(ann)
    bo = collaborator("bo", ann, id)
    for (field, notation) in [
      ("target", "~ > o"),
      ("replacement", "n > ~"),
      ("preceded_by", "p > f / ~ _"),
      ("followed_by", "t > s / _ ~"),
    ] {
      adding = Server.changes.add(id, written(notation.replace("~", typed)))
      if is_taken {
        ann.send(adding)
      } else {
        expect ann.send(adding) fails e and e.field == field and e.message.contains("an becomes ã")
      }
    }

    classes = usual_classes + [SoundClass { name: "N", members: "m {typed}" }]
    for reply in [
      ann.post_call(Server.changes.set_classes(id, Edit.of(usual_classes, classes))),
      ann.post_call(Server.words.add(id, "{typed}ta")),
      ann.post_call(Server.words.add_one(id, "*{typed}ka", "")),
      bo.post_call(Server.suggestions.suggest(id, "{typed}pa", "", "")),
    ] {
      expect if is_taken { reply.status() == 200 } else { reply.contains("needs a letter") }
    }
  })
}

test "with the whole sound written, a later change finds it" with scenarios, test_tabs {
  play(() => {
    ann = joined("ann")
    id = started_by(ann)
    ann.send(Server.changes.add(id, written("a\u{303} > o")))
    ann.send(Server.words.add(id, "tan"))
    tab = ann.open_tab("/languages/{id}/changes")
    tab.click("Add a sound change")
    tab.type("Name", "Nasalizing")
    tab.type("Sound", "n")
    tab.type("Becomes", "\u{303}")
    tab.type("Before", "#")
    expect tab.texts(css(".preview p"))[0].contains("Write the whole sound, as in “an becomes ã”.")
    tab.type("Sound", "an")
    tab.type("Becomes", "a\u{303}")
    tab.click("Save")
    tab.click("Workshop")
    expect tab.texts(css(".headword")) == ["*tan"] and tab.texts(css(".choice h3")) == ["tã", "to"]
  })
}

table Key | text: Str {
  tilde   | "\u{303}"
  below   | "\u{323}"
  a       | "a"
  open_e  | "ɛ"
  long    | "ː"
  space   | " "
  comma   | ","
  unseen  | "\u{3164}"
}

type Keys = List<Key> where 1 <= it.size <= 4

// A change matches whole sounds, so it would miss a letter that's spread over two.
test "whatever is accepted, each letter that's seen in a form belongs to one sound" (keys: Keys) {
  typed = keys.map(it => Text(it.text)).join("")
  var db = holding(Workshop(words: [Word { spelling: "anama" }]))
  ways: List<Way> = each(
    [:in_change("n m > o {typed}")],
    [:in_class("N", "o {typed}"), :in_change("n m > N")],
    [:tried(typed), :in_change("> e / # _")],
  )

  for way in ways {
    enter(way, edit db) catch _ { return }
  }

  for entry in opened(db).entries {
    form =
      history.steps(Grammar(opened(db).phonology), entry.word, [0])[0].after.map(it => it.sound)
    expect form.sum(it => unicode.grapheme_count(it)) == unicode.grapheme_count(form.join(""))
  }
}

// ## Saved by an earlier release

// No call makes such a language now, so these tests put it in a State and call the exports.
fn saved_earlier() -> State {
  phonology = phonology_of(["n > \u{303} / V _ #", "ã > o"])
  workshop = Workshop(phonology: phonology, words: [Word { spelling: "tan" }])
  holding(with_answers(workshop, [Answer { word: "tan", verdict: :accepted("tã") }]))
}

fn has_tan_as_before(db: State) -> Bool {
  opened(db).entries[0].verdict == some(:accepted("tã")) and opened(db).orders.size == 2
}

fn add_to_class(edit db: State, at: Int, sound: Str) {
  was = opened(db).phonology.classes
  var now = copy was
  now[at].members = "{was[at].members} {sound}"
  _ = changes.set_classes(fake_user("ann"), edit db, "1", Edit.of(was, now))
}

test "a change that was saved with a lone tilde gives what it did, and blocks no class edit" {
  var db = saved_earlier()
  expect has_tan_as_before(db)
  add_to_class(edit db, 1, "x")
  expect has_tan_as_before(db)
}

test "such a change can be renamed, but no other edit of it may keep the tilde" {
  var db = saved_earlier()
  was = opened(db).phonology.changes[0]
  reworded = Edit.of(was, SoundChange { ..was, target: "m" })
  expect changes.update(fake_user("ann"), edit db, "1", was.name, reworded) fails calls.CallError(e)
    and e.field == "replacement"
  renamed = Edit.of(was, SoundChange { ..was, name: "Nasalizing" })
  _ = changes.update(fake_user("ann"), edit db, "1", was.name, renamed)
  expect has_tan_as_before(db)
}

test "a class, a word and a suggestion that were saved with one block no other edit" {
  (ann, nasals) = (fake_user("ann"), SoundClass { name: "N", members: "m \u{303}" })
  var db = holding(Workshop(phonology: Phonology { classes: usual_classes + [nasals] }, words: [
    Word { spelling: "\u{303}an" },
  ]))

  suggestion = Suggestion { spelling: "\u{303}el", meaning: "", note: "" }
  db.suggestions.insert(("1", "a"), Private("bo", suggestion))

  add_to_class(edit db, 2, "n")
  was = opened(db).phonology.classes
  relettered = usual_classes + [SoundClass { ..was[2], name: "M" }]
  _ = changes.set_classes(ann, edit db, "1", Edit.of(was, relettered))
  changes.add(ann, edit db, "1", written("a > o / M _"))
  words.add(ann, edit db, "1", "man")
  _ = words.set_meaning(ann, edit db, "1", "\u{303}an", Edit.of("", "hum"))
  expect opened(db).entries.map(it => it.forms.join(" ")) == ["\u{303}on", "mon"]

  // Each of these would bring in another.
  expect add_to_class(edit db, 0, "\u{303}") fails calls.CallError(e)
    and e.message.contains("needs a letter")
  expect suggestions.adopt(ann, edit db, "1", "a") fails calls.CallError(e)
    and e.message.contains("needs a letter")
  suggestions.decline(ann, edit db, "1", "a")
}
