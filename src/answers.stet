// The author's answers. workshop.stet decides which of them can be taken.
import calls { Seen }
import server/backend { User }
import ../share/verdicts { Answer }
import ./access
import ./state { State }
import ./workshop { outdated_screen }

pub type OwnForm = Text
  where not it.is_blank() and it.char_count() <= 40, "Keep the form to 40 characters."

export mutation choose(
  user: User,
  edit db: State,
  id: Text,
  revision: Seen<Int>,
  word: Text,
  form: Text,
) {
  // A choice is taken just when the author makes it, from a current screen, and some order gives
  // it.
  claim succeeds
    == (may_answer(old db, user, id, revision, word)
      and (old db).saved_workshop(id) is some(saved)
      and any order in saved.remaining() { saved.grammar().evolve(word, order) == form })
  claim if fails {
    identical(db, old db)
  } else {
    saves_only(Answer { word, verdict: :accepted(form) }, old db, db, id)
  }

  access.edit_workshop(edit db, user, id, workshop => {
    revision.check_unchanged(workshop.revision, message: outdated_screen)
    workshop.choose(revision.value, word, form)
  })
}

export mutation declare_irregular(
  user: User,
  edit db: State,
  id: Text,
  revision: Seen<Int>,
  word: Text,
  own_form: OwnForm?,
) {
  claim succeeds == may_answer(old db, user, id, revision, word)
  claim if fails {
    identical(db, old db)
  } else {
    saves_only(
      Answer { word, verdict: :irregular(own_form.map(it => Text(it.trim()))) },
      old db,
      db,
      id,
    )
  }

  access.edit_workshop(edit db, user, id, workshop => {
    revision.check_unchanged(workshop.revision, message: outdated_screen)
    workshop.declare_irregular(revision.value, word, own_form.map(it => Text(it.trim())))
  })
}

export mutation take_back(user: User, edit db: State, id: Text, seen: Seen<Answer>) {
  word = seen.value.word
  access.edit_workshop(edit db, user, id, workshop => {
    verdict = workshop.verdict_on(word) else return
    seen.check_unchanged(Answer { word, verdict })
    workshop.take_back(word)
  })
}

// Whether this is the author, her screen shows the sound changes that are saved, and the word is
// waiting for an answer.
spec fn may_answer(db: State, user: User, id: Text, revision: Seen<Int>, word: Text) -> Bool {
  db.languages.row(id)?.owner == user.id
    and db.saved_workshop(id) is some(saved)
    and revision.value == saved.revision
    and saved.is_open(word)
}

// Whether this is now the word's answer, and nothing else in any workshop has changed.
spec fn saves_only(answer: Answer, before: State, after: State, id: Text) -> Bool {
  after.languages.differs_only_at(before.languages, id)
    and before.saved_workshop(id) is some(was)
    and after.saved_workshop(id) is some(now)
    and now.adds_only(answer, was)
}
