// Who may see and do what. Queries and mutations get their rows from these functions, and don't
// test the user themselves.
import calls
import server/backend { User }
import server/private_rows { Private }
import ./state { Language, State }

const no_such_language = "That language has been deleted, or isn't shared with you."

pub fn is_author(db: State, user: User, id: Str) -> Bool { db.author_of(id) == user.id }

// The ids of the languages that this user may read.
pub fn language_ids(db: State, user: User) -> List<Text> {
  db.languages.all_with_key(it => it.author, user.id).keys()
}

// A stranger gets the same answer as for a language that doesn't exist.
pub fn language(db: State, user: User, id: Str) -> Language {
  claim succeeds == (db.languages.row(id) is some(row) and row.owner == user.id)

  stored = db.languages.get(id) else fail calls.not_found(no_such_language)
  stored.read(private_rows.read_as(user.id)) else fail calls.not_found(no_such_language)
}

// Every change to a language goes through here.
pub fn edit_language(
  edit db: State,
  user: User,
  id: Str,
  change: fn(edit Language) fails calls.CallError,
) {
  claim if succeeds { (old db).languages.row(id)?.owner == user.id }

  var edited = own_language(db, user, id)
  change(edit edited)
  db.languages.put(id, Private(user.id, edited))
}

pub fn own_language(db: State, user: User, id: Str) -> Language {
  found = language(db, user, id)
  if not is_author(db, user, id) {
    fail calls.forbidden("Only the author of {found.name} can do that.")
  }

  found
}
