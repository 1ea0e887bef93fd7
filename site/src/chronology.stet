// What the remaining orders say about when each change happened.
import ../../share/notation { formula, in_words }
import ../../share/orders { Order, all_orders, known_steps }
import ../../share/phonology { Phonology }
import ./parts { ChangeChip, ChangePair, count_orders }

const ordinals: [Str] = ["1st", "2nd", "3rd", "4th", "5th"]

pub view Chronology(phonology: Phonology, orders: List<Order>) {
  live changes = phonology.changes
  live positions = List.filled_by(@changes.size, i => Int(i))
  live earliest_first = @positions.sorted_by(it => orders.sum(order => order.find(it) else 0))
  live steps = known_steps(orders).sorted_by(step => @earliest_first.find(step.0) else 0)

  <div class="card stack">
    <h2 class="orders-left">
      "{orders.size} of {count_orders(all_orders(@changes.size).size)} left"
    </h2>
    <div class="timeline">
      <div class="track" aria-hidden="true">
        <span></span>
        for place in @positions { <small class="muted">{ordinals[place]}</small> }
      </div>
      for position in @earliest_first {
        change = @changes.get(position) else continue
        <div class="track">
          <span>
            <ChangeChip changes={@changes} position={position}/>
            <span class="word muted" tabindex="0" data-tip={in_words(change, phonology.classes)}>
              {formula(change)}
            </span>
          </span>
          for place in @positions {
            count = orders.count(order => order.get(place) == position)
            <Dot
              count={count}
              total={orders.size}
              label="{change.name} is {ordinals[place]} in {count_orders(count)}"
            />
          }
        </div>
      }
    </div>
    <small class="muted">"A larger dot means that more orders put it there."</small>
    if not @steps.is_empty() {
      <h3>"Known so far"</h3>
      <ul class="pairs known">
        for step in @steps key step {
          <ChangePair changes={@changes} pair={step} relation="before"/>
        }
      </ul>
    }
  </div>
}

// Its area is its share of the orders.
view Dot(count: Int, total: Int, label: Text) {
  if count == 0 {
    <span></span>
  } else {
    <svg
      viewBox="0 0 30 30"
      role="img"
      aria-label={label}
      tabindex="0"
      data-tip={label}
      class.certain={count == total}
    >
      <circle cx="15" cy="15" r={12.0 * (F64(count) / F64(total)).sqrt()}/>
    </svg>
  }
}
