// Routes that write. A write that waits for the lock in access.stet holds a database connection, so
// enough of them would leave none for reads. These wait here first, where they hold none.
import error
import json
import type_parts
import server/db { Recorded, Tx }
import server/http { Input }
import server/marks
import server/repeats
import server/row_ids { Searchable }
import server/slots
import server/verbs { Caller, Outcome }
import ./access { Credential, WritingCaller }
import ./arrivals

type Router = http.Router<Credential>

// One has the lock, and the other is ready to take it.
const max_connected = 2

// Like the library's `change`. Accounts take turns in the queue, so one can't crowd out the rest,
// and a write waits for as long as its route's time limit allows. A route that can cancel an
// agency's undelivered work has to give its `effect`.
pub inline fn change<W: WritingCaller, A: record of Input, O: Owned + Searchable + Outcome of Recorded>(
  edit router: Router,
  route: Route<W, A>,
  handler: pure fn(W, edit Tx, ..A) -> O fails error.Error | json.Error allowing marks.InTx,
  key: repeats.Use = :optional,
  effect: pure fn(http.Call<W.By>) -> arrivals.Effect? = arrivals.has_no_effect,
) {
  from handler, effect

  router.writes(route.planned, before_body: call => admit_early<W>(call), steps: call => {
    sent = repeats.key_sent(call, key)
    arrivals.in_order(
      call.request,
      W.account_id(call.by),
      effect(call),
      () => slots.run_when_free("writes", () => max_connected, forever, () => {
        verbs.change_once<Router, W, A, O>(call, sent, key, (caller, tx) => {
          run_handler<W, A, O>(call, caller, edit tx, handler)
        })
      }) else fail error.unavailable(code: "busy"),
    )
  })
}

// This has a name so that the claim in main.stet can speak of every handler.
pub inline fn run_handler<W: Caller<Credential>, A: record of Input, O: Owned>(
  call: http.Call<W.By>,
  caller: W,
  edit tx: Tx,
  handler: pure fn(W, edit Tx, ..A) -> O fails error.Error | json.Error allowing marks.InTx,
) -> O {
  from handler

  handler(caller, edit tx, ..call.inputs<A>())
}

// So that a caller with the wrong role isn't left to upload a large body.
fn admit_early<W: Caller<Credential>>(call: http.Call<W.By>) {
  arrivals.while_checking(:role, call.request, () => W.Tx.by_itself(tx => {
    _ = W.admit(call.verified(), call.inputs<W.Given>(), edit tx)
  }))
}

// A method and a path, which is checked against its handler as the library's are.
pub type Route<W: Caller<Credential>, A> { planned: read http.Planned<http.Writes, W.By> }

pub Route<W: Caller<Credential>, A: record of Input> is FromLiteral<()> {
  fn plan(pieces: [Str], _known: [type_parts.Nothing?]) -> http.Planned<http.Writes, W.By>
      fails type_parts.Refused {
    http.plan<http.Writes, Credential, W.By>(pieces[0], W.checks, http.taken_by<A>)
  }

  fn fill(plan: http.Planned<http.Writes, W.By>, .._holes: ()) -> Route<W, A> {
    Route { planned: plan }
  }
}
