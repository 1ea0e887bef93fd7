// The author's answers. workshop.stet decides which of them can be taken.
import calls { Seen }
import server/backend { User }
import ../share/verdicts { Answer }
import ./access
import ./state { State }
import ./workshop { outdated_screen }

pub type OwnForm = Text
  where not it.is_blank() and it.char_count() <= 40, "Keep the form to 40 characters."

export mutation choose(
  user: User,
  edit db: State,
  id: Text,
  revision: Seen<Int>,
  word: Text,
  form: Text,
) {
  access.edit_workshop(edit db, user, id, workshop => {
    revision.check_unchanged(workshop.revision, message: outdated_screen)
    workshop.choose(revision.value, word, form)
  })
}

export mutation declare_irregular(
  user: User,
  edit db: State,
  id: Text,
  revision: Seen<Int>,
  word: Text,
  own_form: OwnForm?,
) {
  access.edit_workshop(edit db, user, id, workshop => {
    revision.check_unchanged(workshop.revision, message: outdated_screen)
    workshop.declare_irregular(revision.value, word, own_form.map(it => Text(it.trim())))
  })
}

export mutation take_back(user: User, edit db: State, id: Text, seen: Seen<Answer>) {
  word = seen.value.word
  access.edit_workshop(edit db, user, id, workshop => {
    verdict = workshop.verdict_on(word) else return
    seen.check_unchanged(Answer { word, verdict })
    workshop.take_back(word)
  })
}
