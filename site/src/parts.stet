// Small pieces that many screens draw.
import ../../share/orders { Order }
import ../../share/phonology { SoundChange }

// A change has the same color wherever it's shown.
pub view ChangeChip(changes: [SoundChange], position: Int) {
  change = changes.get(position) else return

  <span class="change-chip change-{position}">{change.name}</span>
}

pub view OrderChips(changes: [SoundChange], order: Order) {
  <span class="order-chips">
    for i, position in order key position {
      if i > 0 { <span class="muted">" › "</span> }
      <ChangeChip changes={changes} position={position}/>
    }
  </span>
}

pub fn count_orders(count: Int) -> Text { count.with_noun("order", "orders") }

// An item for a list of class "pairs", such as "Raising before Apocope".
pub view ChangePair(changes: [SoundChange], pair: (Int, Int), relation: Str) {
  <li>
    <ChangeChip changes={changes} position={pair.0}/>
    <small class="muted">" {relation} "</small>
    <ChangeChip changes={changes} position={pair.1}/>
  </li>
}

// Such as "20143", for an address or a key.
pub fn order_code(order: [Int]) -> Text { order.map(position => "{position}").join("") }
