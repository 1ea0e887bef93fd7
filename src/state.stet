// What the server saves, and the rules that it follows. Rows are held in memory, and each change is
// synced to a log on disk before the reply is sent.
import server/members
import server/private_rows { Private }
import server/saved_state
import server/store
import ../share/mistakes { stress_obstacle }
import ../share/verdicts { say_the_same }
import ../share/vocabulary { Meaning, Spelling }
import ./roles { Role }
import ./workshop { Workshop }

// A form shows the message that follows each `where`.
pub type UserName = Text
  where not it.is_blank() and it.char_count() <= 100, "Enter a name of up to 100 characters."

pub type LanguageName = Text
  where not it.is_blank() and it.char_count() <= 60, "Enter a name of up to 60 characters."

pub type Description = Text where it.char_count() <= 300, "Keep the description to 300 characters."

pub data Language {
  name: LanguageName,
  description: Description,
  workshop: Workshop = Workshop(),
  invitation_code: Text? = none,  // Anyone who has this may join.
}

pub type Note = Text where it.char_count() <= 200, "Keep the note to 200 characters."

pub data Suggestion { spelling: Spelling, meaning: Meaning, note: Note, is_declined: Bool = false }

pub data LanguageIndexes { author: store.Index<Text> }

pub LanguageIndexes is store.Indexes<Text, Private<Language>> {
  fn add_keys(edit self, _id: Text, language: Private<Language>) { @author.add(language.owner) }
}

pub data CollaboratorIndexes { person: store.Index<Text> }

pub CollaboratorIndexes is store.Indexes<(Text, Text), Moment> {
  fn add_keys(edit self, key: (Text, Text), _joined: Moment) { @person.add(key.1) }
}

pub type State {
  // By user id. Show these to others, and not email addresses.
  pub names: store.Table<Text, UserName> = store.Table(),

  // By id. A row's owner is the language's author.
  pub languages: store.Table<Text, Private<Language>, store.InMemory, LanguageIndexes> =
    store.Table(),

  // When each joined, by the language's id and then theirs.
  pub collaborators: store.Table<(Text, Text), Moment, store.InMemory, CollaboratorIndexes> =
    store.Table(),

  // By the language's id and then their own. A row's owner is whoever suggested it.
  pub suggestions: store.Table<(Text, Text), Private<Suggestion>> = store.Table(),
}

pub State is store.Tables

pub fn State.author_of(self, language_id: Str) -> Text? { @languages.get(language_id)?.owner }

// A language as it's saved, for claims to compare a call's reply or its effect with.
pub spec fn State.saved_language(self, id: Text) -> Language? {
  stored = try @languages.row(id)
  stored.read(private_rows.read_as(stored.owner))
}

pub spec fn State.saved_workshop(self, id: Text) -> Workshop? { @saved_language(id)?.workshop }

// Whether some order gives all of this language's accepted words, if there's such a language.
spec fn State.has_order(self, id: Text) -> Bool {
  if @saved_workshop(id) is some(workshop) { workshop.has_order() } else { true }
}

// An outdated screen is known by its revision, so every edit has to raise that.
pub fn is_revision_right(earlier: Workshop, later: Workshop) -> Bool {
  later.revision > earlier.revision
    or (later.revision == earlier.revision and later.phonology == earlier.phonology)
}

// If the sound changes or classes were edited, all the words, answers and chosen forms are still
// there.
pub spec fn edit_loses_nothing(earlier: Workshop, later: Workshop) -> Bool {
  later.phonology == earlier.phonology
    or (later.words == earlier.words and say_the_same(earlier.answers, later.answers))
}

// If changes were renamed and no more, the answers are just as they were.
pub spec fn renaming_keeps_answers(earlier: Workshop, later: Workshop) -> Bool {
  later.phonology == earlier.phonology
    or not later.phonology.is_same_but_for_names(earlier.phonology)
    or later.answers == earlier.answers
}

pub const database = saved_state.Database<State>.new()

// Users sign in with an email address that they've shown is theirs. Their session is in a cookie.
pub const store_options: saved_state.Options = saved_state.Options {
  members: members.Options {
    token_transport: :cookie,
    names: :confirmed_emails,
    // So that an admin who leaves can be removed by another. Any admin can then demote or disable
    // the rest.
    top_role: Role.admin.rank(),
  },
}

pub State is saved_state.Stored {
  keeps_members = true
  keeps_jobs = true
  staff_role = Role.staff.rank()  // The lowest rank for an export that takes `Staff`.

  // How rows may change, whichever mutation, job or sign-up changes them. Each `guard_rule` and
  // `keeps_rule` runs after every change, and if it's broken, nothing is saved. A `keeps_rule` is
  // also proved, by the line after it. state.tests breaks each of them on purpose.
  fn rules(before: State, after: State, edit tx: saved_state.Tx) {
    // A new table won't compile until it's listed here.
    State { names: _, languages: _, collaborators: _, suggestions: _ } = after

    tx.guard_rule("only staff can set someone else's name", may_set_names(before, after, tx))

    kept_only_author =
      tx.keeps_rule("only its author can change a language", is_by_author(before, after, tx))
    proved require kept_only_author

    tx.guard_rule("an edit of the sound changes gets a new revision", is_revised(before, after))
    tx.guard_rule("a language that has no ʼ or ʻ never gets one", stays_alike(before, after))

    kept_consent = tx.keeps_rule(
      "collaborators join by themselves, and only the author removes another",
      is_by_consent(before, after, tx),
    )
    proved require kept_consent

    kept_open_link =
      tx.keeps_rule("nobody joins a language whose link is off", is_by_open_link(before, after))
    proved require kept_open_link

    kept_own_name =
      tx.keeps_rule("nobody suggests a word in another's name", is_in_own_name(before, after, tx))
    proved require kept_own_name

    kept_as_made =
      tx.keeps_rule("a suggestion keeps its maker and what they wrote", is_as_made(before, after))
    proved require kept_as_made

    tx.guard_rule(
      "a suggestion is changed only by the author, or the collaborator who made it",
      is_by_maker_or_author(before, after, tx),
    )

    // The rest never runs, and is proved of every call. The `if` leaves out the changes with which
    // state.tests breaks the rules on purpose. It would also leave out a call that used
    // `tx.skip_proof`, which none does.
    if not tx.skips_proof {
      // Each edit gets a new revision, so no call trips that guard above.
      proved require every id: Text {
        if before.saved_workshop(id) is some(earlier) and after.saved_workshop(id) is some(later) {
          is_revision_right(earlier, later)
        }
      }

      // Some order remains, so no call trips that guard in `invariants`.
      proved require every id: Text {
        if before.has_order(id) { after.has_order(id) }
      }

      // An edit loses nothing, and a rename alters no answer. These two have no guard.
      proved require every id: Text {
        if before.saved_workshop(id) is some(earlier) and after.saved_workshop(id) is some(later) {
          edit_loses_nothing(earlier, later) and renaming_keeps_answers(earlier, later)
        }
      }
    }
  }

  // What has to be true of every row. These run after every change too, and on all the rows when a
  // release starts on data that may have been saved without them.
  fn invariants(before: State, after: State, edit checks: saved_state.Checks) {
    has_order = changed_workshops_pass(before, after, it => not it.remaining().is_empty())
    checks.guard_rule("some order gives every accepted word", has_order)

    suits_setting =
      changed_workshops_pass(before, after, it => stress_obstacle(it.phonology) is none)
    checks.guard_rule("the classes and changes go with the stress setting", suits_setting)

    is_consistent = changed_workshops_pass(before, after, answers_match_words)
    checks.guard_rule("words differ, and each answer is the only one for a word", is_consistent)

    no_strays = leaves_no_strays(before, after)
    checks.guard_rule("each collaborator and suggestion belongs to a language", no_strays)
  }
}

// ## Names

fn may_set_names(before: State, after: State, tx: saved_state.Tx) -> Bool {
  after.names.all_changes(before.names, (member_id, _, _) => member_id == tx.user_id)
    or tx.role >= Role.staff.rank()
}

// ## Languages

fn is_by_author(before: State, after: State, tx: saved_state.Tx) -> Bool {
  after.languages.all_old_rows(before.languages, row => row.owner == tx.user_id)
    and after.languages.all_new_values(before.languages, row => row.owner, id => id == tx.user_id)
}

fn is_revised(before: State, after: State) -> Bool {
  after.languages.all_changes(before.languages, (_, old_row, new_row) => {
    edit_passes(old_row, new_row, (was, now) => is_revision_right(was.workshop, now.workshop))
  })
}

// A ʼ or ʻ that slipped in would alter how the language reads all that's typed from then on.
fn stays_alike(before: State, after: State) -> Bool {
  after.languages.all_changes(before.languages, (_, old_row, new_row) => {
    edit_passes(old_row, new_row, (was, now) => {
      was.workshop.apostrophes() is :apart or now.workshop.apostrophes() is :alike
    })
  })
}

// An answer without a word of its own would rule out orders where nobody could see it.
fn answers_match_words(workshop: Workshop) -> Bool {
  Workshop { words, answers, .. } = workshop
  spellings = Set.of(words.map(it => Text(it.spelling)))
  spellings.size == words.size
    and answers.all(it => spellings.has(it.word))
    and Set.of(answers.map(it => it.word)).size == answers.size
}

fn leaves_no_strays(before: State, after: State) -> Bool {
  State { languages, collaborators, suggestions, .. } = after
  languages.all_changes(before.languages, (id, _, row) => {
    row is not none or collaborators.count_under(id) + suggestions.count_under(id) == 0
  })
    and collaborators.all_changes(
      before.collaborators,
      (key, _, row) => row is none or languages.has(key.0),
    )
    and suggestions.all_changes(
      before.suggestions,
      (key, _, row) => row is none or languages.has(key.0),
    )
}

// ## Collaborators

fn is_by_consent(before: State, after: State, tx: saved_state.Tx) -> Bool {
  after.collaborators.all_changes(before.collaborators, (key, _, joined) => {
    (language_id, person_id) = key
    person_id == tx.user_id or (joined is none and before.author_of(language_id) == tx.user_id)
  })
}

fn is_by_open_link(before: State, after: State) -> Bool {
  after.collaborators.all_changes(before.collaborators, (key, _, joined) => {
    joined is none or row_passes(before.languages.get(key.0), it => it.invitation_code is not none)
  })
}

// ## Suggestions

fn is_in_own_name(before: State, after: State, tx: saved_state.Tx) -> Bool {
  after.suggestions.all_new_values(before.suggestions, row => row.owner, id => id == tx.user_id)
}

fn is_as_made(before: State, after: State) -> Bool {
  after.suggestions.all_changes(before.suggestions, (_, old_row, new_row) => {
    edit_passes(old_row, new_row, (was, now) => {
      now == Suggestion { ..was, is_declined: now.is_declined }
    })
  })
}

fn is_by_maker_or_author(before: State, after: State, tx: saved_state.Tx) -> Bool {
  after.suggestions.all_changes(before.suggestions, (key, old_row, _) => {
    before.author_of(key.0) == tx.user_id
      or (before.collaborators.has((key.0, tx.user_id))
        and (old_row is none or old_row?.owner == tx.user_id))
  })
}

// ## Looking inside private rows
// These would let their caller see anyone's row, so keep them private. main.stet only lets them be
// reached from `rules` and `invariants`.

// Whether what's in this row passes the test, if there's a row.
fn row_passes<T>(row: Private<T>?, passes: fn(T) -> Bool) -> Bool {
  stored = row else return true
  stored.read(private_rows.read_as(stored.owner)) is some(inside) and passes(inside)
}

// Whether an edited row keeps its owner, and passes the test. One that's added or removed passes.
fn edit_passes<T>(old_row: Private<T>?, new_row: Private<T>?, passes: fn(T, T) -> Bool) -> Bool {
  (some(old_stored), some(new_stored)) = (old_row, new_row) else return true
  reader = private_rows.read_as(old_stored.owner)
  was = old_stored.read(reader) else return false
  now = new_stored.read(reader) else return false
  passes(was, now)
}

fn changed_workshops_pass(before: State, after: State, passes: fn(Workshop) -> Bool) -> Bool {
  after.languages.all_changes(before.languages, (_, _, row) => {
    row_passes(row, language => passes(language.workshop))
  })
}
