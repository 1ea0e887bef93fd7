// One language's sound changes, words and answers, and each way that its author can change them.
import calls
import server/store
import ../share/apostrophes { Apostrophes }
import ../share/notation { listed }
import ../share/old_data
import ../share/orders { Grammar, Order, is_order }
import ../share/phonology { Phonology, usual_classes }
import ../share/sounds { shown_form }
import ../share/verdicts {
  Answer, Verdict, adds_no_answer, after_edit, say_the_same, sets_aside_only_misfits,
}
import ../share/vocabulary { Spelling, Word }

pub const max_words = 200

// The remaining orders aren't saved but worked out from this, so they can't fall behind.
pub type Workshop {
  pub phonology: Phonology = Phonology { classes: usual_classes },
  pub revision: Int = 0,  // This counts the edits of `phonology`.
  pub words: List<Word> = [],
  pub readonly answers: List<Answer> = [],  // oldest first, with at most one for each word
}
  // Only the three methods that ask for a screen's revision can give a word an answer.
  claim every pub method except [choose, declare_irregular, add_accepted] {
    adds_no_answer(old @answers, @answers)
  }

pub fn Workshop.new(
  phonology: Phonology = Phonology { classes: usual_classes },
  words: [Word] = [],
) -> Workshop {
  Workshop { phonology, words }
}

pub fn Workshop.grammar(self) -> Grammar { Grammar(@phonology) }

pub fn Workshop.apostrophes(self) -> Apostrophes { old_data.apostrophes_of(@phonology, @words) }

// Whether this is an order of the sound changes that reproduces every accepted word exactly.
pub spec fn Workshop.allows(self, order: Order) -> Bool { @grammar().explains(order, @answers) }

// Whether these are just the orders that reproduce every accepted word.
pub spec fn Workshop.leaves(self, orders: [Order]) -> Bool {
  (every order in orders { @allows(order) }) and every order: Order {
    if @allows(order) { orders.has(order) }
  }
}

pub spec fn Workshop.has_order(self) -> Bool { some_order_explains(@phonology, @answers) }

// This says what `Grammar.explains` does. A rule of the store can't suppose that a call returns, so
// here that's spelled out.
spec fn some_order_explains(phonology: Phonology, answers: [Answer]) -> Bool {
  opaque

  if Grammar(phonology) returns grammar {
    any order: Order {
      is_order(order, grammar.rules.size) and every answer in answers {
        if answer.verdict is :accepted(form) {
          if grammar.evolve(answer.word, order) returns evolved { evolved == form }
        }
      }
    }
  }
}

// Until there's an answer any order will do, such as the one that the changes are listed in.
pub proof fn starts_with_an_order(workshop: Workshop) {
  require workshop.answers.is_empty()
  claim workshop.has_order()

  prove workshop.allows(range_list(0, workshop.grammar().rules.size))
}

pub fn Workshop.remaining(self) -> List<Order> {
  claim every order in result { @allows(order) }
  claim every order: Order {
    if @allows(order) { result.has(order) }
  }

  @grammar().remaining(@answers)
}

pub fn Workshop.has_word(self, spelling: Str) -> Bool { @words.any(it => it.spelling == spelling) }

pub fn Workshop.verdict_on(self, word: Str) -> Verdict? {
  @answers.first_where(it => it.word == word)?.verdict
}

pub fn Workshop.is_decided(self, word: Str) -> Bool {
  @answers.any(it => it.word == word and it.verdict is not :set_aside(_))
}

// Whether this is one of the words, and has no answer that stands.
pub spec fn Workshop.is_open(self, spelling: Str) -> Bool {
  (any word in @words { word.spelling == spelling })
    and every answer in @answers { answer.word != spelling or answer.verdict is :set_aside(_) }
}

// Whether this differs from `was` only in having this answer as its word's.
pub spec fn Workshop.adds_only(self, answer: Answer, was: Workshop) -> Bool {
  @answers == was.answers.filter(it => it.word != answer.word) + [answer]
    and identical(self, Workshop { ..was, answers: @answers })
}

pub fn Workshop.add_word(edit self, word: Word) {
  claim succeeds == (not old @has_word(word.spelling) and old @words.size < max_words)
  claim @words == if succeeds { old @words + [word] } else { old @words }
  claim identical(self, Workshop { ..old self, words: @words })

  @check_room(word)
  @words.push(word)
}

fn Workshop.check_room(self, word: Word) {
  if @has_word(word.spelling) {
    fail calls.invalid("*{word.spelling} is already one of the words.")
  }

  if @words.size >= max_words {
    fail calls.invalid("A language holds up to {max_words} words.")
  }
}

// Adds a word with this form accepted. It takes the grammar and the remaining orders, and returns
// the orders that are then left. Working those out for each word of a list would cost 100 reads.
pub fn Workshop.add_accepted(
  edit self,
  seen_revision: Int,
  word: Word,
  form: Str,
  grammar: Grammar,
  orders: [Order],
) -> List<Order> {
  proved require identical(grammar, @grammar()) and @leaves(orders)
  claim succeeds
    == (seen_revision == old @revision
      and not old @has_word(word.spelling)
      and old @words.size < max_words
      and any order in orders { grammar.evolve(word.spelling, order) == form })
  claim if fails { identical(self, old self) }
  claim if succeeds {
    @words == old @words + [word]
      and @answers == old @answers + [Answer { word: word.spelling, verdict: :accepted(form) }]
      and identical(self, Workshop { ..old self, words: @words, answers: @answers })
  }

  // It never leaves her without an order.
  claim if succeeds { @leaves(result) and not result.is_empty() and @has_order() }

  if seen_revision != @revision { fail calls.invalid(outdated_screen) }
  @check_room(word)
  left = grammar.giving(word.spelling, form, orders)
  if left.is_empty() {
    forms = listed(grammar.branches(word.spelling, orders).map(it => shown_form(it.form)), "or")
    fail calls.invalid("*{word.spelling} can't have that form. It can only be {forms}.")
  }

  @words.push(word)
  @answers.push(Answer { word: word.spelling, verdict: :accepted(form) })
  left
}

pub fn Workshop.remove_word(edit self, word: Str) {
  claim @words == (old @words).filter(it => it.spelling != word)
  claim @answers == (old @answers).filter(it => it.word != word)
  claim @phonology == old @phonology and @revision == old @revision
  claim if (old self).has_order() { @has_order() }

  @words.retain(it => it.spelling != word)
  @take_back(word)
}

pub fn Workshop.set_phonology(edit self, phonology: Phonology) {
  claim @phonology == phonology
  claim @words == old @words and say_the_same(old @answers, @answers)
  claim if phonology == old @phonology {
    identical(self, old self)
  } else {
    @revision > old @revision
  }

  // A rename alters no answer, and no remaining order.
  claim if phonology.is_same_but_for_names(old @phonology) {
    @answers == old @answers and @remaining() == old @remaining()
  } else {
    @has_order() and sets_aside_only_misfits(old @answers, @answers, @grammar())
  }

  claim if (old self).has_order() { @has_order() }

  if phonology == @phonology { return }
  @answers = after_edit(@answers, @phonology, phonology)
  @phonology = phonology
  @revision += 1
}

// `seen_revision` is that of the sound changes on the author's screen.
pub fn Workshop.choose(edit self, seen_revision: Int, word: Str, form: Str) {
  claim succeeds
    == (seen_revision == old @revision
      and (old self).is_open(word)
      and any order in old @remaining() { (old @grammar()).evolve(word, order) == form })
  claim if fails { identical(self, old self) }
  claim if succeeds {
    @adds_only(Answer { word, verdict: :accepted(form) }, old self)
  }

  // Her choice holds, and some order still fits. `has_order` says that as `State.rules` needs it.
  claim if succeeds {
    @has_order() and every order in @remaining() { @grammar().evolve(word, order) == form }
  }

  // This says it of the list that she's then shown, so it doesn't rest on `has_order` being right.
  claim if @remaining() returns left { fails or not left.is_empty() }

  @check_open(seen_revision, word)
  grammar = @grammar()
  survivor = @remaining().first_where(order => grammar.evolve(word, order) == form)
    else fail calls.invalid(
      "No order that's left gives that form of *{word}. Another answer may have just ruled it out."
    )

  @record(Answer { word, verdict: :accepted(form) })
  prove every answer in @answers {
    (old @answers).has(answer) or answer == Answer { word, verdict: :accepted(form) }
  }

  prove @allows(survivor)
}

pub fn Workshop.declare_irregular(edit self, seen_revision: Int, word: Str, form: Text?) {
  claim succeeds == (seen_revision == old @revision and (old self).is_open(word))
  claim if fails { identical(self, old self) }
  claim if succeeds {
    @adds_only(Answer { word, verdict: :irregular(form) }, old self)
  }

  // An irregular word rules out no order.
  claim if (old self).has_order() { @has_order() }
  claim if (old self).remaining() returns earlier {
    if @remaining() returns left {
      every order in earlier { left.has(order) }
    }
  }

  @check_open(seen_revision, word)
  @record(Answer { word, verdict: :irregular(form) })
}

// This replaces an earlier answer for the word that was set aside.
fn Workshop.record(edit self, answer: Answer) {
  @take_back(answer.word)
  @answers.push(answer)
}

pub fn Workshop.take_back(edit self, word: Str) {
  claim @answers == (old @answers).filter(it => it.word != word)
  claim identical(self, Workshop { ..old self, answers: @answers })
  claim if (old self).has_order() { @has_order() }

  @answers.retain(it => it.word != word)
}

pub const outdated_screen = "The sound changes have been edited since this screen showed them. Look at the forms again before you choose."

fn Workshop.check_open(self, seen_revision: Int, word: Str) {
  if seen_revision != @revision { fail calls.invalid(outdated_screen) }
  if not @has_word(word) { fail calls.invalid("That word has been removed.") }
  if @is_decided(word) {
    fail calls.invalid("You've already answered for *{word}. Take that back first.")
  }
}

// ## Workshops that an earlier release saved

pub Workshop is store.Row {
  version = 2

  fn upgrade(take old: WorkshopV1) -> Workshop {
    WorkshopV1 { phonology, revision, words, answers } = take old
    Workshop { phonology, revision, words, answers: answers.map(old_data.respelled) }
  }
}

data WorkshopV1 {
  phonology: Phonology = Phonology { classes: usual_classes },
  revision: Int = 0,
  words: List<Word> = [],
  answers: List<Answer> = [],
}

pub WorkshopV1 is store.Row
