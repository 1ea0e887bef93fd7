// Starting a language, and listing those that someone works on.
import calls
import server/backend { Tx, User }
import server/private_rows { Private }
import ./access
import ./state { Description, Language, LanguageName, State }

const max_languages = 30

pub data Details { name: LanguageName, description: Description }
pub data Summary { key id: Text, details: Details }

fn details_of(language: Language) -> Details {
  Details { name: language.name, description: language.description }
}

export query list(user: User, db: State) -> List<Summary> {
  access.language_ids(db, user).map(id => {
    Summary { id, details: details_of(access.language(db, user, id)) }
  })
}

export mutation start(user: User, edit db: State, edit tx: Tx, details: Details) -> Text {
  if db.languages.count_by(it => it.author, user.id) >= max_languages {
    fail calls.invalid("You have {max_languages} languages. Delete one to make room for another.")
  }

  id = tx.new_id()
  language = Language { name: details.name, description: details.description }
  db.languages.insert(id, Private(user.id, language))
  id
}
