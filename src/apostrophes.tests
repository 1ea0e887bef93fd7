// Every apostrophe counts as ', except in a language that an earlier release saved with ʼ or ʻ.
import test_tabs { css }
import server/private_rows { Private }
import server/rules as server_rules
import server/saved_state { act_as }
import server/scenarios { TestClient }
import ../share/orders { phonology_of }
import ../share/sounds { SoundChange }
import ../share/rules { written }
import ../share/verdicts { Answer }
import ./account { joined, signed_in }
import ./changes
import ./languages { started_by }
import ./main { play }
import ./people
import ./progress
import ./state { Language, database, store_options }
import ./word_forms { add_in_dialog, with_sample }
import ./words { table_rows }
import ./workshop { Word, Workshop, with_answers }

// These look alike, so they're spelled out.
const ipa = "\u{2bc}"
const okina = "\u{2bb}"

const voicing = "k > g / V _ V"

test "a word that's pasted with IPA's apostrophe meets a change, however that was typed"
    with scenarios, test_tabs {
  in_change = each("’", ipa)
  play(() => {
    ann = joined("ann")
    id = started_by(ann)
    for change in ["k{in_change} > k", voicing] {
      ann.send(Server.changes.add(id, written(change)))
    }

    tab = add_in_dialog(ann, id, "ak{ipa}a")
    expect table_rows(tab) == ["*ak'a |  | aga, aka | Open"]
    tab.click("Workshop")
    expect tab.texts(css(".headword")) == ["*ak'a"]
    expect tab.texts(css(".choice h3")) == ["aga", "aka"]
    for twin in ["ak’a", "ak{okina}a"] {
      expect add_in_dialog(ann, id, twin).is_visible("Line 1: *ak'a is already one of the words.")
    }
  })
}

test "a word and its form may have different apostrophes" with scenarios, test_tabs {
  play(() => {
    ann = joined("ann")
    tab = add_in_dialog(ann, with_sample(ann), "ma’a > ma{ipa}a")
    expect table_rows(tab)[12..] == ["*ma'a |  | ma'a | Accepted"]
  })
}

// ## Saved by an earlier release

fn saved_with(apostrophe: Str, spellings: [Text]) -> Workshop {
  Workshop(
    phonology: phonology_of(["k{apostrophe} > k", voicing]),
    words: spellings.map(it => Word { spelling: it }),
  )
}

// No call makes such languages now, so this puts them in the store before the server starts.
fn save_earlier_languages() {
  with saved_state.Store = database.open(store_options) {
    people.add_first_admin()
    database.change(server_rules.no_caller(), (db, tx) => {
      admin = db.names.all().keys()[0]
      act_as(edit tx, admin)
      answer = Answer { word: "ak{ipa}a", verdict: :accepted("aka") }
      for (id, workshop) in [
        ("mixed", saved_with("’", ["ak{ipa}a", "ak'a"])),
        ("ipa", with_answers(saved_with(ipa, ["ak{ipa}a"]), [answer])),
      ] {
        db.languages.insert(id, Private(admin, Language { name: id, description: "", workshop }))
      }
    })

    database.close()
  }
}

fn main_with_earlier_languages() -> u8 {
  save_earlier_languages() catch e { panic("{e}") }
  main.main()
}

fn play_as_earlier_author(scene: fn(TestClient)) {
  settings: [Str] = ["ADMIN_EMAIL=admin@example.com", "ADMIN_PASSWORD=a-password"]
  scenarios.run(main_with_earlier_languages, settings: settings, () => scene(signed_in("admin")))
}

test "a language that was saved with both apostrophes keeps them apart" with scenarios, test_tabs {
  play_as_earlier_author(author => {
    tab = author.open_tab("/languages/mixed/words")
    expect table_rows(tab) == ["*ak{ipa}a |  | ak{ipa}a | Predicted", "*ak'a |  | aga, aka | Open"]
    tab.click("Workshop")
    expect tab.is_visible("2 of 2 orders left") and tab.texts(css(".headword")) == ["*ak'a"]
  })
}

test "a language that was saved with IPA's apostrophe keeps its answer, and takes more such words"
    with scenarios, test_tabs {
  play_as_earlier_author(author => {
    tab = add_in_dialog(author, "ipa", "ik{ipa}a")
    expect table_rows(tab) == ["*ak{ipa}a |  | aka | Accepted", "*ik{ipa}a |  | ika | Predicted"]
    expect author.send(Server.progress.of("ipa")).orders.size == 1
  })
}
