// Keeps an edit or a closing from cancelling work that has already arrived. The queue of writes is
// fair to accounts, so it isn't in order of arrival. These wait for earlier deliveries before they
// join it, and so hold up no other write. Each copy of the server knows only of its own requests.
import error
import sql
import tasks
import server/http { SignedIn }
import ./access { Credential, Sender }
import ./deliveries

// ## Writes that can cancel undelivered work

pub type Effect = edits_manual(Int) | closes_order(Int)

type Call = http.Call<SignedIn<Credential>>

// A route names one of these. Each is none if the path's `:id` isn't a number.
pub fn edits_manual(call: Call) -> Effect? { :edits_manual(try id_in(call)) }
pub fn closes_order(call: Call) -> Effect? { :closes_order(try id_in(call)) }
pub fn has_no_effect<B>(_call: http.Call<B>) -> Effect? { none }

fn id_in(call: Call) -> Int? { call.sent().opt_param("id")?.to_int() }

// ## Waiting

// Calls `write` once no earlier delivery is left whose work it could cancel. A delivery waits for
// none. The request's body has been read by now, so a stalled upload is never waited for.
pub fn in_order<R, E>(
  request: http.Request,
  account_id: Int,
  effect: Effect?,
  write: fn() -> R fails E,
) -> R {
  from write

  if deliveries.order_delivered_to(request) is some(order_id) {
    _ticket = Arrivals.add(:queued(Sender { account_id, order_id }))
    return write()
  }

  match effect else return write() {
    :edits_manual(id) => wait_for_deliveries("manual_id = {id}")
    :closes_order(id) => wait_for_deliveries("id = {id}")
  }

  write()
}

// What the database is asked about a caller before its body is read: its token in main.stet, and
// ahead of a large body, its role in turns.stet. `wait_for_deliveries` takes a round for each case,
// so each call of `while_checking` needs one of its own.
pub type Check = token | role

// A delivery that has arrived may still wait for the database to say who sent it.
pub fn while_checking<R, E>(
  what: Check,
  request: http.Request,
  check_caller: fn() -> R fails E,
) -> R {
  from check_caller

  if deliveries.order_delivered_to(request) is none { return check_caller() }
  _ticket = Arrivals.add(:being_checked(what))
  check_caller()
}

// This is ample for reading a body that was only waiting for those checks.
const time_to_read = 100ms

fn wait_for_deliveries(orders: sql.Where<access.Orders>) {
  // A delivery that passes one check may be in the next by the following round.
  for _ in Check.all {
    checks = Arrivals.find(Check.all.map(what => Delivery.being_checked(what)))
    if checks.is_empty() { break }
    wait_for(checks)
    _ = tasks.sleep(time_to_read)
  }

  senders = access.senders_for(orders)
  wait_for(Arrivals.find(senders.map(sender => Delivery.queued(sender))))
}

fn wait_for(tickets: [tasks.Notify]) {
  for ended in tickets {
    if not ended.wait_until(forever, () => not Arrivals.has(ended)) {
      fail error.unavailable(code: "busy")
    }
  }
}

// ## The deliveries that are under way, on any core

pub locked port Arrivals = UnderWay { add, remove, find, has }

type Delivery = being_checked(Check) | queued(Sender)

unique type Ticket { ended: tasks.Notify } cleanup Arrivals.remove(ended)

pub type UnderWay { deliveries: Map<tasks.Notify, Delivery> = Map() }

pub fn UnderWay.new() -> UnderWay { UnderWay {} }

fn UnderWay.add(edit self, delivery: Delivery) -> Ticket {
  ended = tasks.Notify.new()
  @deliveries[ended] = delivery
  Ticket { ended }
}

fn UnderWay.remove(edit self, ended: tasks.Notify) {
  _ = @deliveries.swap_remove(ended)
  ended.wake_all()
}

fn UnderWay.find(self, wanted: [Delivery]) -> List<tasks.Notify> {
  @deliveries.filter_map((ended, delivery) => if wanted.has(delivery) { ended } else { none })
}

fn UnderWay.has(self, ended: tasks.Notify) -> Bool { @deliveries.has(ended) }
