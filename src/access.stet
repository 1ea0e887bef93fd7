// Who may see and do what. Queries and mutations get their rows from these functions, and don't
// test the user themselves.
import calls
import server/backend { User }
import server/private_rows { Private }
import ./state { Language, State }
import ./workshop { Workshop }

const no_such_language = "That language has been deleted, or isn't shared with you."

pub fn is_author(db: State, user: User, id: Str) -> Bool { db.author_of(id) == user.id }

pub fn is_member(db: State, user: User, id: Str) -> Bool {
  is_author(db, user, id) or db.collaborators.has((id, user.id))
}

// The ids of the languages that this user may read, with their own first.
pub fn language_ids(db: State, user: User) -> List<Text> {
  db.languages.all_with_key(it => it.author, user.id).keys()
    + db.collaborators.all_with_key(it => it.person, user.id).keys().map(key => key.0)
}

// A stranger gets the same answer as for a language that doesn't exist.
pub fn language(db: State, user: User, id: Str) -> Language {
  claim succeeds
    == (db.languages.row(id) is some(row)
      and (row.owner == user.id or db.collaborators.row((id, user.id)) is not none))

  if not is_member(db, user, id) { fail calls.not_found(no_such_language) }
  stored = db.languages.get(id) else fail calls.not_found(no_such_language)
  stored.read(private_rows.read_as(stored.owner)) else never
}

pub fn own_language(db: State, user: User, id: Str) -> Language {
  claim succeeds == (db.languages.row(id)?.owner == user.id)

  found = language(db, user, id)
  if not is_author(db, user, id) {
    fail calls.forbidden("Only the author of {found.name} can do that.")
  }

  found
}

// Makes a change to a language's workshop, if the user is its author.
pub fn edit_workshop<T>(
  edit db: State,
  user: User,
  id: Str,
  change: fn(edit Workshop) -> T fails calls.CallError,
) -> T {
  var edited = own_language(db, user, id)
  outcome = change(edit edited.workshop)
  db.languages.put(id, Private(user.id, edited))
  outcome
}

// A collaborator gets none, so that only the author decides who is sent a new link.
pub fn invitation_code(db: State, user: User, id: Str) -> Text? {
  found = language(db, user, id)
  if is_author(db, user, id) { found.invitation_code } else { none }
}

// Returns the language's name, which is all that its link shows of it.
pub fn invited_to(db: State, id: Str, code: Str) -> Text {
  if db.languages.get(id) is some(stored)
      and stored.read(private_rows.read_as(stored.owner)) is some(found)
      and found.invitation_code == code {
    return found.name
  }

  fail calls.not_found("That invitation link doesn't work any more. Ask the author for a new one.")
}
