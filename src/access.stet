// Who may see and do what. Queries and mutations get their rows from these functions, and don't
// test the user themselves.
import calls
import server/backend { User }
import server/private_rows
import ./state { Language, State }

const no_such_language = "That language has been deleted, or isn't shared with you."

pub fn is_author(db: State, user: User, id: Str) -> Bool { db.languages.get(id)?.owner == user.id }

// The ids of the languages that this user may read.
pub fn language_ids(db: State, user: User) -> List<Text> {
  db.languages.all_with_key(it => it.author, user.id).keys()
}

// A stranger gets the same answer as for a language that doesn't exist.
pub fn language(db: State, user: User, id: Str) -> Language {
  claim succeeds == (db.languages.row(id) is some(row) and row.owner == user.id)

  stored = db.languages.get(id) else fail calls.not_found(no_such_language)
  stored.read(private_rows.read_as(user.id)) else fail calls.not_found(no_such_language)
}
