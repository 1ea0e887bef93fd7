// Starting, describing and deleting a language, and listing those that someone works on.
import calls { Edit, Seen }
import server/backend { Tx, User }
import server/private_rows { Private }
import ./access
import ./account
import ./sample
import ./state { Description, Language, LanguageName, State }
import ./workshop

const max_languages = 30

pub data Details { name: LanguageName, description: Description }

pub data Summary {
  key id: Text,
  details: Details,
  author: Text,
  is_author: Bool,
  change_count: Int,
  word_count: Int,
  order_count: Int,
  waiting_suggestions: Int,
}

fn details_of(language: Language) -> Details {
  Details { name: language.name, description: language.description }
}

fn summarize(db: State, user: User, id: Str) -> Summary {
  language = access.language(db, user, id)
  Summary {
    id,
    details: details_of(language),
    author: account.name_of(db, db.author_of(id) else ""),
    is_author: access.is_author(db, user, id),
    change_count: language.workshop.phonology.changes.size,
    word_count: language.workshop.words.size,
    order_count: language.workshop.remaining().size,
    waiting_suggestions: access.suggestions(db, user, id)
      .count(it => not it.suggestion.is_declined),
  }
}

export query list(user: User, db: State) -> List<Summary> {
  access.language_ids(db, user).map(id => summarize(db, user, id))
}

export query summary(user: User, db: State, id: Text) -> Summary { summarize(db, user, id) }

export mutation start(user: User, edit db: State, edit tx: Tx, details: Details) -> Text {
  add(user, edit db, edit tx, Language { name: details.name, description: details.description })
}

export mutation copy_sample(user: User, edit db: State, edit tx: Tx) -> Text {
  add(user, edit db, edit tx, sample.language())
}

fn add(user: User, edit db: State, edit tx: Tx, take language: Language) -> Text {
  proved require language.workshop.answers.is_empty()

  proof workshop.starts_with_an_order(language.workshop)
  if db.languages.count_by(it => it.author, user.id) >= max_languages {
    fail calls.invalid("You have {max_languages} languages. Delete one to make room for another.")
  }

  id = tx.new_id()
  db.languages.insert(id, Private(user.id, language))
  id
}

export mutation describe(user: User, edit db: State, id: Text, edited: Edit<Details>) -> Details {
  language = access.own_language(db, user, id)
  details = edited.over(details_of(language))
  db.languages.put(id, Private(user.id, Language {
    ..language,
    name: details.name,
    description: details.description,
  }))

  details
}

export mutation delete(user: User, edit db: State, id: Text, seen: Seen<Details>) {
  seen.check_unchanged(details_of(access.own_language(db, user, id)))
  for key in db.suggestions.all().under(id).keys() { db.suggestions.remove(key) }
  for key in db.collaborators.all().under(id).keys() { db.collaborators.remove(key) }
  db.languages.remove(id)
}
