// Who may see and do what. Queries and mutations get their rows from these functions, and don't
// test the user themselves.
import calls
import server/backend { User }
import server/private_rows { Private }
import ./state { Language, State, Suggestion }
import ./workshop { Workshop }

const no_such_language = "That language has been deleted, or isn't shared with you."

pub fn is_author(db: State, user: User, id: Str) -> Bool { db.author_of(id) == user.id }

pub fn is_member(db: State, user: User, id: Str) -> Bool {
  is_author(db, user, id) or (db.collaborators.has((id, user.id)) and db.languages.has(id))
}

// The ids of the languages that this user may read, with their own first.
pub fn language_ids(db: State, user: User) -> List<Text> {
  db.languages.all_with_key(it => it.author, user.id).keys()
    + db.collaborators.all_with_key(it => it.person, user.id).keys().map(key => key.0)
}

// A stranger gets the same answer as for a language that doesn't exist.
pub fn check_member(db: State, user: User, id: Str) {
  if not is_member(db, user, id) { fail calls.not_found(no_such_language) }
}

// For claims. This doesn't call `is_member`, so that a slip there can't change the rule too.
pub spec fn may_read(db: State, user: User, id: Text) -> Bool {
  db.languages.row(id) is some(row)
    and (row.owner == user.id or db.collaborators.row((id, user.id)) is not none)
}

pub fn language(db: State, user: User, id: Str) -> Language {
  claim succeeds == may_read(db, user, id)
  claim if succeeds {
    db.saved_language(id) is some(saved) and identical(result, saved)
  }

  check_member(db, user, id)
  stored = db.languages.get(id) else fail calls.not_found(no_such_language)
  stored.read(private_rows.read_as(stored.owner)) else never
}

pub fn own_language(db: State, user: User, id: Str) -> Language {
  claim succeeds == (db.languages.row(id)?.owner == user.id)
  claim if succeeds {
    db.saved_language(id) is some(saved) and identical(result, saved)
  }

  found = language(db, user, id)
  if not is_author(db, user, id) {
    fail calls.forbidden("Only the author of {found.name} can do that.")
  }

  found
}

// Makes a change to a language's workshop, if the user is its author.
pub fn edit_workshop<T>(
  edit db: State,
  user: User,
  id: Str,
  change: fn(edit Workshop) -> T fails calls.CallError,
) -> T {
  var edited = own_language(db, user, id)
  outcome = change(edit edited.workshop)
  db.languages.put(id, Private(user.id, edited))
  outcome
}

// A collaborator gets none, so that only the author decides who is sent a new link.
pub fn invitation_code(db: State, user: User, id: Str) -> Text? {
  found = language(db, user, id)
  if is_author(db, user, id) { found.invitation_code } else { none }
}

// Returns the language's name, which is all that its link shows of it.
pub fn invited_to(db: State, id: Str, code: Str) -> Text {
  claim succeeds == (db.saved_language(id)?.invitation_code == code)

  if db.languages.get(id) is some(stored)
      and stored.read(private_rows.read_as(stored.owner)) is some(found)
      and found.invitation_code == code {
    return found.name
  }

  fail calls.not_found("That invitation link doesn't work any more. Ask the author for a new one.")
}

pub data FoundSuggestion { id: Text, suggester: Text, is_mine: Bool, suggestion: Suggestion }

pub type SuggestionAction = read | decide | withdraw

// Returns the suggestion, if the user may do this to it.
pub fn suggestion(
  db: State,
  user: User,
  id: Str,
  suggestion_id: Str,
  action: SuggestionAction,
) -> FoundSuggestion {
  claim if succeeds {
    db.languages.row(id)?.owner == user.id
      or (action is not :decide and db.collaborators.row((id, user.id)) is not none)
  }

  check_member(db, user, id)
  if action is :decide and not is_author(db, user, id) {
    fail calls.forbidden("Only the author can add or decline a suggestion.")
  }

  stored = db.suggestions.get((id, suggestion_id))
    else fail calls.not_found("That suggestion has already been added or withdrawn.")
  is_mine = stored.owner == user.id
  if action is :withdraw and not is_mine { fail calls.forbidden("That isn't your suggestion.") }
  found = stored.read(private_rows.read_as(stored.owner)) else never
  FoundSuggestion { id: suggestion_id, suggester: stored.owner, is_mine, suggestion: found }
}

// All of a language's suggestions, oldest first.
pub fn suggestions(db: State, user: User, id: Str) -> List<FoundSuggestion> {
  check_member(db, user, id)
  db.suggestions.all().under(id).keys().map(key => suggestion(db, user, id, key.1, :read))
}
