// Inviting collaborators by a link, and removing them.
import calls
import server/backend { Tx, User }
import server/private_rows { Private }
import ./access
import ./account
import ./state { State }

const max_collaborators = 20

pub data Collaborator { key id: Text, name: Text, joined: Moment }

// Only the author is sent the invitation's code.
pub data Team { is_author: Bool, collaborators: List<Collaborator>, code: Text? }

pub data InvitedTo { language: Text, author: Text, has_joined: Bool }

export query team(user: User, db: State, id: Text) -> Team {
  claim if succeeds and result.code is not none { db.languages.row(id)?.owner == user.id }

  code = access.invitation_code(db, user, id)
  collaborators = db.collaborators.all().under(id).map(row => {
    (_, person_id) = row.key()
    Collaborator { id: person_id, name: account.name_of(db, person_id), joined: row.value() }
  })

  Team {
    is_author: access.is_author(db, user, id),
    collaborators: collaborators.sorted_by(it => it.joined),
    code,
  }
}

export mutation open_link(user: User, edit db: State, edit tx: Tx, id: Text) {
  var language = access.own_language(db, user, id)
  if language.invitation_code is not none { return }
  language.invitation_code = tx.new_id()
  db.languages.put(id, Private(user.id, language))
}

export mutation close_link(user: User, edit db: State, id: Text) {
  withdraw_link(user, edit db, id)
}

fn withdraw_link(user: User, edit db: State, id: Str) {
  var language = access.own_language(db, user, id)
  language.invitation_code = none
  db.languages.put(id, Private(user.id, language))
}

export query invitation(user: User, db: State, id: Text, code: Text) -> InvitedTo {
  InvitedTo {
    language: access.invited_to(db, id, code),
    author: account.name_of(db, db.author_of(id) else ""),
    has_joined: access.is_member(db, user, id),
  }
}

export mutation accept(user: User, edit db: State, edit tx: Tx, id: Text, code: Text) {
  // Nobody gets in without the link that the author has open now.
  claim if (old db).saved_language(id)?.invitation_code != code { fails and identical(db, old db) }

  name = access.invited_to(db, id, code)
  if access.is_member(db, user, id) { return }
  if db.collaborators.count_under(id) >= max_collaborators {
    fail calls.invalid("{name} already has {max_collaborators} collaborators, which is the most.")
  }

  db.collaborators.insert((id, user.id), tx.now)
}

// This turns the link off too, or else they could come straight back by it.
export mutation remove(user: User, edit db: State, id: Text, person_id: Text) {
  claim succeeds == ((old db).languages.row(id)?.owner == user.id)
  claim if succeeds {
    db.collaborators.row((id, person_id)) is none
      and db.saved_language(id) is some(saved)
      and saved.invitation_code is none
  }

  withdraw_link(user, edit db, id)
  drop(edit db, id, person_id)
}

export mutation leave(user: User, edit db: State, id: Text) {
  access.check_member(db, user, id)
  drop(edit db, id, user.id)
}

fn drop(edit db: State, id: Str, person_id: Str) {
  db.collaborators.remove((id, person_id))
  for key in db.suggestions.all().under(id).keys() {
    if db.suggestions.get(key)?.owner == person_id { db.suggestions.remove(key) }
  }
}
