// A manager confirms steps. Each is checked against the register as it is now, so it doesn't matter
// how old the plan that it came from is.
import json { Json }
import server/db { Tx }
import server/http { Created }
import server/verbs { Verbs }
import ./access { Login, Manager }
import ./copies
import ./register
import ./shelves { Order }
import ./wipes

pub fn add_routes(edit router: http.Router<Login>) {
  // A request can hold some 20,000 steps, and they're checked without a pause.
  router.with(http.Options { cpu: 2s }, long => long.change("POST /confirmations", confirm))
}

data Wanted is Json { steps: List<Order> }
data Confirmed is Json { copy_ids: List<Int> = [], wipe_ids: List<Int> = [] }

spec fn saved_count() -> Int { copies.save_move.calls.size + wipes.save_approval.calls.size }

spec fn is_next_to_save(steps: [Order], order: Order) -> Bool {
  shelves.check_orders returned _ and steps.get(saved_count()) == some(order)
}

// If any step is refused, none is confirmed.
fn confirm(manager: Manager, edit tx: Tx, wanted: Wanted) -> Created<Confirmed> {
  // The steps that were sent are checked against the register that this transaction read.
  claim before shelves.check_orders(shop, orders) {
    orders == wanted.steps and last register.load returned loaded and identical(shop, loaded)
  }

  // The register is asked about each job that's to be moved, or a disposed one would seem active.
  claim before register.load(_, _, asked_about) {
    every order in wanted.steps {
      if order is :move(move) { asked_about.has(move.job_id) }
    }
  }

  // Nothing is saved until all of them are accepted. Then each is saved once, in order.
  claim before wipes.save_approval(_, _, disk_id) {
    is_next_to_save(wanted.steps, :wipe(shelves.Wipe { disk_id }))
  }

  claim before copies.save_move(_, _, move) { is_next_to_save(wanted.steps, :move(move)) }
  claim if succeeds { saved_count() == wanted.steps.size }

  // Only the rules or the database can refuse them.
  claim if fails {
    shelves.check_orders failed
      or register.load failed
      or copies.save_move failed
      or wipes.save_approval failed
  }

  moved_jobs =
    wanted.steps.filter_map(order => if order is :move(move) { move.job_id } else { none })
  shop = register.load(manager.staff, edit tx, moved_jobs)
  shelves.check_orders(shop, wanted.steps) catch refused {
    fail register.refuse(refused.refusal, step: refused.number)
  }

  var confirmed = Confirmed {}
  for order in wanted.steps {
    match order {
      :move(move) => confirmed.copy_ids.push(copies.save_move(manager, edit tx, move))
      :wipe(wipe) => confirmed.wipe_ids.push(wipes.save_approval(manager, edit tx, wipe.disk_id))
    }
  }

  Created(confirmed)
}
