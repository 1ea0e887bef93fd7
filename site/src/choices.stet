// The forms that a word could have, from which its author picks one.
import calls
import ../../share/history
import ../../share/orders { Branch, Grammar, always_before, known_steps }
import ../../share/sounds { shown_form }
import ../../src/answers
import ../../src/progress { Progress }
import ./layout { DialogButtons, Field, FormDialog }
import ./parts { ChangePair, count_orders, order_code }

pub view Choices(language: Progress, word: Text, branches: List<Branch>, on.answered) {
  live decision = calls.deciding_on(language.revision)
  var is_declaring = false

  <ul class="choices">
    for branch in branches {
      <ChoiceCard
        language={language}
        word={word}
        branch={branch}
        on.choose={
          await Server.answers.choose(language.id, @decision.seen, word, branch.form)
          await on.answered()
        }
      />
    }
  </ul>
  if language.is_author {
    <p class="row otherwise">
      <span class="muted">"Want something else?"</span>
      <button on.click={@is_declaring = true}>"Declare it irregular"</button>
    </p>
  } else {
    <p class="row otherwise muted">"Only the author can choose."</p>
  }
  if @is_declaring {
    <FormDialog aria-label="An irregular word" on.close={@is_declaring = false}>
      <form
        on.submit={
          await Server.answers.declare_irregular(language.id, @decision.seen, word, form)
          await on.answered()
        }
      >
        <h2>"Declare *{word} irregular"</h2>
        <p class="muted">"It won't be asked about again, and it rules out no order."</p>
        <Field label="Its modern form (optional)" name="own_form" autofocus autocomplete="off"/>
        <DialogButtons label="Declare" on.cancel={@is_declaring = false}/>
      </form>
    </FormDialog>
  }
}

view ChoiceCard(language: Progress, word: Text, branch: Branch, on.choose) {
  live stages = history.stages(Grammar(language.phonology), word, branch.orders[0])
  live news =
    known_steps(branch.orders).filter(step => not always_before(language.orders, step.0, step.1))
  live label = shown_form(branch.form)

  <li class="choice">
    <div>
      <h3 class="word">{@label}</h3>
      <a
        class="word lineage"
        href="/languages/{language.id}/words/{word}?order={order_code(branch.orders[0])}"
      >
        "*{word}"
        for i, stage in @stages key i { " › {shown_form(stage)}" }
        if @stages.is_empty() { ", unchanged" }
      </a>
    </div>
    <ul class="pairs" aria-label="What {@label} would settle">
      for step in @news key step {
        <ChangePair changes={language.phonology.changes} pair={step} relation="before"/>
      }
    </ul>
    <div class="outcome">
      if language.is_author {
        <button aria-label="Choose {@label}" on.click={await on.choose()}>"Choose"</button>
      }
      <div class="share" aria-hidden="true">
        <div style.width="{(100 * branch.orders.size).ceil_div(language.orders.size)}%"></div>
      </div>
      <small class="muted keeps">
        "Keeps {branch.orders.size} of {count_orders(language.orders.size)}"
      </small>
    </div>
  </li>
}
