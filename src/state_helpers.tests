// For tests that call the exports on a State, with no server. That's quick enough for drawn text,
// and the State can hold what no call would save.
import calls { Edit, Seen }
import server/backend { fake_user }
import server/private_rows { Private }
import server/saved_state
import ../share/helpers { written }
import ../share/phonology { SoundChange, SoundClass }
import ./changes
import ./progress { Progress }
import ./state { Language, State }
import ./suggestions
import ./words
import ./workshop { Workshop }

// A State in which Ann has this as her language "1".
pub fn holding(workshop: Workshop) -> State {
  var db = State {}
  db.languages.insert("1", Private("ann", Language { name: "Keshi", description: "", workshop }))
  db
}

pub fn opened(db: State) -> Progress { progress.of(fake_user("ann"), db, "1") }

// Each way in which sounds can be typed, and what's typed there. A change is as `written` reads it.
pub type Way =
  | in_list(Text)
  | with_forms(Text)
  | tried(Text)
  | suggested(Text)
  | in_class(name: Text, members: Text)  // which replaces any class of that name
  | in_change(Text)
  | in_edit(Text)  // of the first change

pub fn enter(way: Way, edit db: State) {
  ann = fake_user("ann")
  match way {
    :in_list(lines) => words.add(ann, edit db, "1", lines)
    :with_forms(lines) => {
      words.add_with_forms(ann, edit db, "1", Seen.of(opened(db).revision), lines)
    }
    :tried(word) => words.add_one(ann, edit db, "1", word, "")
    :suggested(word) => {
      var tx = saved_state.fake_tx("ann", Moment.epoch())
      suggestions.suggest(ann, edit db, edit tx, "1", word, "", "")
    }
    :in_class(name, members) => {
      was = opened(db).phonology.classes
      now = was.filter(it => it.name != name) + [SoundClass { name, members }]
      _ = changes.set_classes(ann, edit db, "1", Edit.of(was, now))
    }
    :in_change(notation) => changes.add(ann, edit db, "1", typed_change(notation))
    :in_edit(notation) => {
      was = opened(db).phonology.changes[0]
      _ = changes.update(ann, edit db, "1", was.name, Edit.of(was, typed_change(notation)))
    }
  }
}

fn typed_change(notation: Str) -> SoundChange { SoundChange { ..written(notation), name: "Typed" } }
