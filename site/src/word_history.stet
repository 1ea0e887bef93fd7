// A word's step-by-step history, under whichever remaining order the reader picks.
import widgets/tabs
import ../../share/history { Piece, Step }
import ../../share/notation { formula }
import ../../share/orders { Branch, Grammar, Order }
import ../../share/phonology { Phonology, SoundChange }
import ../../share/sounds { shown_form }
import ./parts { ChangeChip, count_orders, order_code }

// `wanted` is an order's code. If that order doesn't fit any more, one that does is shown.
pub view WordHistory(phonology: Phonology, word: Text, branches: List<Branch>, edit wanted: Text) {
  live fitting = branches.flat_map(it => it.orders)
  live order = @fitting.first_where(it => order_code(it) == @wanted) else @fitting[0]
  live branch = branches.first_where(it => it.orders.has(@order)) else branches[0]

  <div class="card stack">
    <h2>"Its history"</h2>
    if branches.size > 1 {
      <tabs.Tabs
        id="forms"
        aria-label="Modern forms"
        items={branches}
        selected={@branch}
        on.select={@wanted = order_code(value.orders[0])}
      >
        view label(item) { <span class="word">{shown_form(item.form)}</span> }
      </tabs.Tabs>
      <tabs.Panel id="forms">
        <Derivation
          phonology={phonology}
          word={word}
          branch={@branch}
          order={@order}
          on.pick={@wanted = value}
        />
      </tabs.Panel>
    } else {
      <Derivation
        phonology={phonology}
        word={word}
        branch={@branch}
        order={@order}
        on.pick={@wanted = value}
      />
    }
  </div>
}

view Derivation(phonology: Phonology, word: Text, branch: Branch, order: Order, on.pick: Text) {
  <div class="stack">
    <ol class="history">
      <li class="effective">
        <span class="form">"*{word}"</span><span class="muted">"The old word"</span>
      </li>
      for step in history.steps(Grammar(phonology), word, order) {
        <StepRow changes={phonology.changes} step={step}/>
      }
      <li class="effective modern">
        <span class="form">{shown_form(branch.form)}</span>
        <span class="muted">"Its regular descendant"</span>
      </li>
    </ol>
    if branch.orders.size > 1 {
      <label>
        "This is one of {count_orders(branch.orders.size)} that still fit and give {shown_form(branch.form)}"
        <select value={order_code(order)} on.change={on.pick(value)}>
          for other in branch.orders key order_code(other) {
            <option value={order_code(other)}>
              {other.filter_map(it => phonology.changes.get(it)?.name).join(" › ")}
            </option>
          }
        </select>
      </label>
    }
  </div>
}

view StepRow(changes: [SoundChange], step: Step) {
  change = changes.get(step.change) else return

  <li class="change-{step.change}" class.effective={step.has_effect()}>
    <span class="form">
      if step.has_effect() {
        <span class="muted"><Marked pieces={step.before}/>" › "</span>
        <Marked pieces={step.after}/>
      } else {
        <small class="muted">"no change"</small>
      }
    </span>
    <span class="row">
      <ChangeChip changes={changes} position={step.change}/>
      <span class="word muted">{formula(change)}</span>
    </span>
  </li>
}

view Marked(pieces: List<Piece>) {
  if pieces.is_empty() { "∅" }
  for i, piece in pieces key i {
    "{piece.prefix()}"
    if piece.is_marked { <mark>{piece.sound}</mark> } else { "{piece.sound}" }
  }
}
