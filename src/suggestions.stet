// The test words that collaborators suggest, which the author adds or declines.
import calls
import server/backend { Tx, User }
import server/private_rows { Private }
import ../share/letters { accent_advice }
import ../share/old_data
import ../share/typed_text { read_word }
import ../share/vocabulary { Meaning, Word }
import ./access
import ./account
import ./state { State, Suggestion }
import ./workshop

const max_for_each_person = 10

pub type Note = state.Note

pub data Listed {
  key id: Text,
  word: Text,
  meaning: Text,
  note: Text,
  suggested_by: Text,
  is_mine: Bool,
  is_declined: Bool,
}

export query list(user: User, db: State, id: Text) -> List<Listed> {
  apostrophes = access.language(db, user, id).workshop.apostrophes()
  access.suggestions(db, user, id).reversed().map(found => Listed {
    id: found.id,
    word: old_data.suggested_word(found.suggestion.spelling, apostrophes),
    meaning: found.suggestion.meaning,
    note: found.suggestion.note,
    suggested_by: account.name_of(db, found.suggester),
    is_mine: found.is_mine,
    is_declined: found.suggestion.is_declined,
  })
}

export mutation suggest(
  user: User,
  edit db: State,
  edit tx: Tx,
  id: Text,
  word: Text,
  meaning: Meaning,
  note: Note,
) {
  language = access.language(db, user, id)
  earlier = access.suggestions(db, user, id)
  apostrophes = language.workshop.apostrophes()
  typed = read_word(word, meaning, apostrophes)
  if language.workshop.has_word(typed.spelling) {
    fail calls.invalid("*{typed.spelling} is already one of the words.", field: "word")
  }

  suggested = earlier.map(it => old_data.suggested_word(it.suggestion.spelling, apostrophes))
  if suggested.has(typed.spelling) {
    fail calls.invalid("*{typed.spelling} has already been suggested.", field: "word")
  }

  if earlier.count(it => it.is_mine) >= max_for_each_person {
    fail calls.invalid(
      "You have {max_for_each_person} suggestions listed. Withdraw one to make room."
    )
  }

  suggestion = Suggestion { spelling: typed.spelling, meaning: typed.meaning, note }
  db.suggestions.insert((id, tx.new_id()), Private(user.id, suggestion))
}

// A suggestion's word never changes, so its id is enough to say what the author saw.
export mutation adopt(user: User, edit db: State, id: Text, suggestion_id: Text) {
  found = access.suggestion(db, user, id, suggestion_id, :decide)
  access.edit_workshop(edit db, user, id, edited => {
    spelling = old_data.suggested_word(found.suggestion.spelling, edited.apostrophes())
    if edited.has_word(spelling) { return }
    if not old_data.may_become_word(spelling) { fail calls.invalid(accent_advice) }
    meaning = found.suggestion.meaning
    edited.add_word(Word { spelling, meaning, suggested_by: found.suggester })
  })

  db.suggestions.remove((id, suggestion_id))
}

export mutation decline(user: User, edit db: State, id: Text, suggestion_id: Text) {
  found = access.suggestion(db, user, id, suggestion_id, :decide)
  declined = Suggestion { ..found.suggestion, is_declined: true }
  db.suggestions.put((id, suggestion_id), Private(found.suggester, declined))
}

export mutation withdraw(user: User, edit db: State, id: Text, suggestion_id: Text) {
  _ = access.suggestion(db, user, id, suggestion_id, :withdraw)
  db.suggestions.remove((id, suggestion_id))
}
