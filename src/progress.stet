// How far a language has got. It's one query, so that a screen's forms, orders and revision always
// belong to the sound changes that it shows.
import server/backend { User }
import ../share/apostrophes { Apostrophes }
import ../share/orders { Branch, Grammar, Order, are_distinct }
import ../share/phonology { Phonology }
import ../share/verdicts { Answer, Verdict }
import ../share/vocabulary { Meaning, Word }
import ./access
import ./account
import ./questions { Division }
import ./state { State }
import ./workshop { Workshop }

// `forms` and `worst_case` are only given for a word that's waiting for an answer, because it has
// none or its answer was set aside.
pub data Entry {
  key word: Text,
  meaning: Meaning,
  suggested_by: Text?,
  verdict: Verdict?,
  forms: List<Text>,
  worst_case: Int,
}

pub data Question { entry: Entry, branches: List<Branch> }

pub data Progress {
  id: Text,
  is_author: Bool,
  phonology: Phonology,
  apostrophes: Apostrophes,
  revision: Int,
  orders: List<Order>,
  entries: List<Entry>,
  answers: List<Answer>,
  question: Question?,
}

export query of(user: User, db: State, id: Text) -> Progress {
  // Each member gets a reply, and it's about the language as it's saved.
  claim succeeds == access.may_read(db, user, id)
  claim if succeeds {
    result.id == id and result.is_author == (db.languages.row(id)?.owner == user.id)
  }

  claim if succeeds {
    db.saved_workshop(id) is some(saved)
      and result.phonology == saved.phonology
      and result.revision == saved.revision
      and result.answers == saved.answers
      and result.has_words_of(saved)
  }

  // No order that fits is dropped, and the best word is asked about if any divides them.
  claim if succeeds and db.saved_workshop(id) is some(saved) { result.has_orders_of(saved) }
  claim if succeeds and db.saved_workshop(id) is some(saved) { result.has_question_of(saved) }

  // A word that's waiting for an answer is listed with just the forms that those orders give.
  claim if succeeds and db.saved_workshop(id) is some(saved) { result.has_forms_of(saved) }

  // Every order that's sent reproduces every accepted word exactly.
  claim if succeeds {
    every order in result.orders {
      every answer in result.answers {
        if answer.verdict is :accepted(form) {
          Grammar(result.phonology).evolve(answer.word, order) == form
        }
      }
    }
  }

  // A word is asked about only if those orders disagree on it.
  claim if succeeds and result.question is some(asked) {
    questions.disagree(Grammar(result.phonology), result.orders, asked.entry.word)
  }

  workshop = access.language(db, user, id).workshop
  survey = questions.survey(workshop)
  entries = workshop.words.map(word => {
    entry(db, workshop, word, survey.divisions.first_where(it => it.word == word))
  })

  question = survey.question.map(asked => {
    Question { entry: entry(db, workshop, asked.word, asked), branches: asked.branches }
  })

  Progress {
    id,
    is_author: access.is_author(db, user, id),
    phonology: workshop.phonology,
    apostrophes: workshop.apostrophes(),
    revision: workshop.revision,
    orders: survey.orders,
    entries,
    answers: workshop.answers,
    question,
  }
}

spec fn Progress.has_orders_of(self, saved: Workshop) -> Bool {
  (every order in @orders { saved.allows(order) })
    and (every order: Order { not saved.allows(order) or @orders.has(order) })
    and are_distinct(@orders)
}

spec fn Progress.has_question_of(self, saved: Workshop) -> Bool {
  questions.is_right_question(@question?.entry.word, saved, @orders)
    and if @question is some(asked) {
      asked.branches == saved.grammar().branches(asked.entry.word, @orders)
        and (every branch in asked.branches { branch.orders.size <= asked.entry.worst_case })
        and (any branch in asked.branches { branch.orders.size == asked.entry.worst_case })
    }
}

spec fn Progress.has_forms_of(self, saved: Workshop) -> Bool {
  every listed in @entries {
    if saved.is_open(listed.word) {
      listed.forms == saved.grammar().branches(listed.word, @orders).map(branch => branch.form)
    }
  }
}

spec fn Progress.has_words_of(self, saved: Workshop) -> Bool {
  @entries.size == saved.words.size and every at, word in saved.words {
    @entries[at].word == word.spelling and @entries[at].verdict == saved.verdict_on(word.spelling)
  }
}

fn entry(db: State, workshop: Workshop, word: Word, division: Division?) -> Entry {
  Entry {
    word: word.spelling,
    meaning: word.meaning,
    suggested_by: word.suggested_by.map(id => account.name_of(db, id)),
    verdict: workshop.verdict_on(word.spelling),
    forms: division.map(it => it.branches.map(branch => branch.form)) else [],
    worst_case: division?.worst_case() else 0,
  }
}
