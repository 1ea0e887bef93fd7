// The orders that remain, and a place to see why any other was ruled out.
import fields
import extra/data_table
import extra/sortable { Sortable }
import ../../share/notation { formula }
import ../../share/orders { Grammar, Order }
import ../../share/sounds { shown_form }
import ../../src/progress { Progress }
import ./language_layout { LanguageLayout }
import ./parts { ChangeChip, OrderChips, count_orders, order_code }

pub data OrderRow { number: Int }

pub OrderRow is fields.Fields

view OrdersScreen(id: Text) at "/languages/{id}/orders" in LanguageLayout {
  live language = await Server.progress.of(id)

  <title>"Orders"</title>
  if @language.phonology.changes.size < 2 {
    <p class="empty">"There's nothing to put in order until there are two sound changes."</p>
    return
  }
  <div class="with-aside aside-first">
    <Tryout key={@language.revision} language={@language}/>
    <RemainingOrders language={@language}/>
  </div>
}

view RemainingOrders(language: Progress) {
  live rows = List.filled_by(language.orders.size, i => OrderRow { number: i + 1 })
  live columns = [
    data_table.column("number", "No.", sortable: false, width: 56),
    data_table.column("order", "From earliest to latest", cell_class: "wrap", has_data: false),
  ]
  live table = data_table.table(@rows, row => "{row.number}", @columns)

  <div class="card stack">
    <h2>"{count_orders(language.orders.size)} left"</h2>
    <data_table.Table table={@table} label="Remaining orders" cards={false}>
      view cell(row, field) {
        if field == "number" {
          "{row.number}"
        } else if language.orders.get(row.number - 1) is some(order) {
          <OrderChips changes={language.phonology.changes} order={order}/>
        }
      }
    </data_table.Table>
    <data_table.Footer table={@table}/>
  </div>
}

view Tryout(language: Progress) {
  var order: Order = language.orders[0]
  live changes = language.phonology.changes

  <div class="card stack tryout">
    <h2>"Try any order"</h2>
    <p class="muted">"Drag the changes, with the earliest on top. Nothing is saved."</p>
    <Sortable
      items={@order}
      id={it => it}
      name={it => Text(@changes.get(it)?.name else "")}
      label="Sound changes"
      on.move={value.apply(edit @order, it => it)}
    >
      view row(position) {
        <ChangeChip changes={@changes} position={position}/>
        if @changes.get(position) is some(change) {
          <span class="word muted">{formula(change)}</span>
        }
      }
    </Sortable>
    <Outcome language={language} order={@order}/>
  </div>
}

view Outcome(language: Progress, order: Order) {
  live grammar = Grammar(language.phonology)
  live broken = language.answers.filter(it => not @grammar.fits(order, it))
  live open_words = language.entries.filter(it => it.forms.size > 1)

  <div class="stack" role="status">
    if @broken.is_empty() {
      <p class="alert success">"This order still fits."</p>
      if not @open_words.is_empty() { <h3>"What it makes of the open words"</h3> }
      <p class="examples">
        for entry in @open_words {
          <a
            class="word"
            href="/languages/{language.id}/words/{entry.word}?order={order_code(order)}"
          >
            "*{entry.word} → {shown_form(@grammar.evolve(entry.word, order))}"
          </a>
        }
      </p>
    } else {
      <p class="alert warning">"This order is ruled out."</p>
      for answer in @broken {
        :accepted(form) = answer.verdict else continue
        <p class="word objection">
          "*{answer.word} would be {shown_form(@grammar.evolve(answer.word, order))}, and not {shown_form(form)}."
        </p>
      }
    }
  </div>
}
