// How far a language has got. It's one query, so that a screen's forms, orders and revision always
// belong to the sound changes that it shows.
import server/backend { User }
import ../share/orders { Branch, Grammar, Order, Phonology }
import ../share/verdicts { Answer, Verdict }
import ./access
import ./account
import ./questions { Division }
import ./state { State }
import ./workshop { Meaning, Word, Workshop }

// `forms` and `worst_case` are only given for a word that has no answer yet.
pub data Entry {
  key word: Text,
  meaning: Meaning,
  suggested_by: Text?,
  verdict: Verdict?,
  forms: List<Text>,
  worst_case: Int,
}

pub data Question { entry: Entry, branches: List<Branch> }

pub data Progress {
  id: Text,
  is_author: Bool,
  phonology: Phonology,
  revision: Int,
  orders: List<Order>,
  entries: List<Entry>,
  answers: List<Answer>,
  question: Question?,
}

export query of(user: User, db: State, id: Text) -> Progress {
  // Every order that's sent reproduces every accepted word exactly.
  claim if succeeds {
    every order in result.orders {
      every answer in result.answers {
        if answer.verdict is :accepted(form) {
          Grammar(result.phonology).evolve(answer.word, order) == form
        }
      }
    }
  }

  // A word is asked about only if those orders disagree on it.
  claim if succeeds and result.question is some(asked) {
    questions.disagree(Grammar(result.phonology), result.orders, asked.entry.word)
  }

  workshop = access.language(db, user, id).workshop
  survey = questions.survey(workshop)
  entries = workshop.words.map(word => {
    entry(db, workshop, word, survey.divisions.first_where(it => it.word == word))
  })

  question = survey.question.map(asked => {
    Question { entry: entry(db, workshop, asked.word, asked), branches: asked.branches }
  })

  Progress {
    id,
    is_author: access.is_author(db, user, id),
    phonology: workshop.phonology,
    revision: workshop.revision,
    orders: survey.orders,
    entries,
    answers: workshop.answers,
    question,
  }
}

fn entry(db: State, workshop: Workshop, word: Word, division: Division?) -> Entry {
  Entry {
    word: word.spelling,
    meaning: word.meaning,
    suggested_by: word.suggested_by.map(id => account.name_of(db, id)),
    verdict: workshop.verdict_on(word.spelling),
    forms: division.map(it => it.branches.map(branch => branch.form)) else [],
    worst_case: division?.worst_case() else 0,
  }
}
