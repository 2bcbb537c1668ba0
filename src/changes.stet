// Works out the change orders for what an edit, a closing or a rejection has done to lines.
import json { Json }
import sql { Row }
import ./line { Line }
import ./rates { Money }
import ./repricing { Repriced }

pub type Action = added | cancelled | kept | restored | repriced
pub Action is Json
pub Action is Row

// `amount` is what it adds to the order's total.
pub data Change { order_id: Int, line_id: Int, action: Action, amount: Money }

// A change order that's ready to be saved.
pub type Draft {
  pub readonly order_id: Int,
  pub readonly amount: Money,
  pub readonly items: List<Change>,
}
  claim @amount.units == @items.sum(item => item.amount.units)

  // It shows its agency nothing of another order.
  claim every item in @items { item.order_id == @order_id }

// The lines that have changed. Those that were repriced may be on any order in the language.
pub data Changed {
  cancelled: List<Line>,
  repriced: List<Repriced>,
  kept: List<Line> = [],
  restored: List<Line> = [],
  added: List<Line> = [],
}

// Returns one change order for each order that has changes.
pub fn Changed.drafts(self) -> List<Draft> {
  // Each order's total moves by just what its change order says, and without one it doesn't move.
  claim every draft in result { draft.amount.units == @cents_added_to(draft.order_id) }
  claim every order_id: Int {
    @cents_added_to(order_id) == 0 or result.any(draft => draft.order_id == order_id)
  }

  claim result.all_distinct(draft => draft.order_id)

  items = @items()
  Set.of(items.map(item => item.order_id)).keys().map(order_id => draft_for(order_id, items))
}

// An order's total is the price of its lines that aren't cancelled.
spec fn Changed.cents_added_to(self, order_id: Int) -> Int {
  @added.sum(each => if each.order_id == order_id { each.price.units } else { 0 })
    + @cancelled.sum(each => if each.order_id == order_id { -each.price.units } else { 0 })
    + @repriced.sum(each => if each.was.order_id == order_id {
      each.price.units - each.was.price.units
    } else {
      0
    })
}

spec fn cents_in(items: [Change], order_id: Int) -> Int {
  items.sum(item => if item.order_id == order_id { item.amount.units } else { 0 })
}

fn Changed.items(self) -> List<Change> {
  claim every order_id: Int { cents_in(result, order_id) == @cents_added_to(order_id) }

  @cancelled.map(each => change_to(each, :cancelled, -each.price))
    + @repriced.map(each => change_in_price(each))
    + @kept.map(each => change_to(each, :kept, 0))
    + @restored.map(each => change_to(each, :restored, 0))
    + @added.map(each => change_to(each, :added, each.price))
}

fn change_to(changed: Line, action: Action, amount: Money) -> Change {
  Change { order_id: changed.order_id, line_id: changed.id, action, amount }
}

fn change_in_price(new: Repriced) -> Change {
  Change {
    order_id: new.was.order_id,
    line_id: new.was.id,
    action: :repriced,
    amount: new.price - new.was.price,
  }
}

fn draft_for(order_id: Int, changes: [Change]) -> Draft {
  claim result.order_id == order_id and result.amount.units == cents_in(changes, order_id)

  items = changes.filter(change => change.order_id == order_id)
  Draft { order_id, amount: items.sum(item => item.amount), items }
}
