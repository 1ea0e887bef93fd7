// Proves that a stranger can't learn anything about a language by asking for it. Nothing calls this
// code. access.tests tries the other calls, including the list of languages.
import calls { CallError }
import server/backend { User }
import ./access { may_read }
import ./collaborators
import ./languages
import ./progress
import ./state { State }
import ./suggestions

// Each query that takes a language's id, apart from the one for an invitation link.
pub type Query = progress | summary | team | suggestions

// A stranger is always refused, and in the same words whatever is saved. So the refusal is the same
// as for a language that doesn't exist.
pub fn strangers_learn_nothing(
  db: State,
  other_db: State,
  user: User,
  id: Text,
  asked: Query,
) -> ProofOnly<Bool> fails nothing {
  claim result

  (one, other) = (outcome(db, user, id, asked), outcome(other_db, user, id, asked))
  proof_only(
    may_read(db, user, id)
      or may_read(other_db, user, id)
      or (one is :refused(_) and identical(one, other))
  )
}

type Outcome = replied | refused(CallError) | broke

fn outcome(db: State, user: User, id: Text, asked: Query) -> Outcome {
  ask(db, user, id, asked) catch failure {
    return match failure {
      CallError(refusal) => :refused(refusal)
      else => :broke
    }
  }

  :replied
}

fn ask(db: State, user: User, id: Text, asked: Query) {
  match asked {
    :progress => _ = progress.of(user, db, id)
    :summary => _ = languages.summary(user, db, id)
    :team => _ = collaborators.team(user, db, id)
    :suggestions => _ = suggestions.list(user, db, id)
  }
}
