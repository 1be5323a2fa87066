// A manager confirms steps. Each is checked against the register as it is now, so it doesn't matter
// how old the plan that it came from is.
import json { Json }
import server/db { Tx }
import server/http { Created }
import server/verbs { Verbs }
import ./access { Manager }
import ./copies
import ./register
import ./shelves { Order }
import ./wipes

pub fn add_routes(edit router: http.Router<Text>) { router.change("POST /confirmations", confirm) }

data Wanted is Json { steps: List<Order> }
data Confirmed is Json { copy_ids: List<Int> = [], wipe_ids: List<Int> = [] }

// If any step is refused, none is confirmed.
fn confirm(manager: Manager, edit tx: Tx, wanted: Wanted) -> Created<Confirmed> {
  // A step is only saved once the shelves' rules have accepted that same step.
  claim before wipes.save_approval(_, _, disk_id) {
    shelves.Shelves.confirm(_, Order.wipe(shelves.Wipe { disk_id })) returned _
  }

  claim before copies.save_move(_, _, move) {
    shelves.Shelves.confirm(_, Order.move(move)) returned _
  }

  var shop = register.load(manager.staff, edit tx), confirmed = Confirmed {}
  for order in wanted.steps {
    shop.confirm(order) catch refusal { fail register.refuse(refusal) }
    match order {
      :move(move) => confirmed.copy_ids.push(copies.save_move(manager, edit tx, move))
      :wipe(wipe) => confirmed.wipe_ids.push(wipes.save_approval(manager, edit tx, wipe.disk_id))
    }
  }

  Created(confirmed)
}
