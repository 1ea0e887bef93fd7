// The author's latest answers, each of which she can take back.
import calls
import ../../share/sounds { shown_form }
import ../../share/verdicts { Answer }
import ../../src/answers
import ../../src/progress { Progress }
import ./standings { StandingBadge, standing_after }

const answers_shown = 6

pub view LatestAnswers(language: Progress) {
  live latest = language.answers[max(0, language.answers.size - answers_shown)..].reversed()

  if @latest.is_empty() { return }
  <div class="card stack">
    <h2>"Latest answers"</h2>
    <ul class="list answers">
      for answer in @latest {
        <li>
          <div><span class="word">{summary(answer)}</span></div>
          <StandingBadge standing={standing_after(answer.verdict)}/>
          if language.is_author { <TakeBackButton id={language.id} answer={answer}/> }
        </li>
      }
    </ul>
  </div>
}

pub view SetAsideNotice(language: Progress) {
  live set_aside = language.answers.filter(it => it.verdict is :set_aside(_))

  if @set_aside.is_empty() { return }
  <p class="alert warning examples set-aside">
    "An edit of the sound changes has set aside the chosen form of:"
    for answer in @set_aside {
      <a class="word" href="/languages/{language.id}/words/{answer.word}">"*{answer.word}"</a>
    }
  </p>
}

fn summary(answer: Answer) -> Text {
  match answer.verdict {
    :accepted(form) | :set_aside(form) | :irregular(some(form)) =>
      "*{answer.word} → {shown_form(form)}"
    :irregular(none) => "*{answer.word}"
  }
}

pub view TakeBackButton(id: Text, answer: Answer) {
  live decision = calls.deciding_on(answer)

  <button
    class="small"
    aria-label="Take back *{answer.word}"
    on.click={await Server.answers.take_back(id, @decision.seen)}
  >
    "Take back"
  </button>
}
