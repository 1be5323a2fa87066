// What a manager confirms, one order at a time or many together.
part of shelves

pub data Wipe { disk_id: Int }

pub type Order = move(Move) | wipe(Wipe)
pub Order is Json { tag = :member("action") }

spec fn Shelves.is_in_service(self, disk_id: Int) -> Bool {
  @disks.get(disk_id) is some(disk) and not disk.is_retired
}

pub fn Shelves.confirm(edit self, order: Order) {
  // No step makes an active job short, or shorter than it was.
  claim every job: Int, bytes: Int {
    if not @inactive.has(job) {
      @safe_holders(job, bytes) >= min((old self).safe_holders(job, bytes), @copies_to_keep(job))
    }
  }

  // Each copy that a wipe will destroy has its spares, and no step takes a copy off the register.
  claim every id, was in old @disks {
    every held in was.copies {
      @disks[id].copies.has(held)
        and if succeeds and order == :wipe(Wipe { disk_id: id }) and @protects(held) {
          @safe_holders(held.job_id, held.bytes) >= @copies_to_keep(held.job_id)
        }
    }
  }

  // No step retires a disk or puts one back in service, and no move uses one that's retired.
  claim every id: Int { @is_in_service(id) == (old self).is_in_service(id) }
  claim if succeeds and order is :move(move) {
    @is_in_service(move.to_disk_id) and @is_in_service(move.from_disk_id)
  }

  claim identical(@inactive, old @inactive) and identical(@keep_copies, old @keep_copies)
  claim succeeds == match order {
    :move(move) => (old self).allows_move(move)
    :wipe(wipe) => (old self).allows_wipe(wipe.disk_id)
  }

  match order {
    :move(move) => @start_move(move)
    :wipe(wipe) => @approve_wipe(wipe.disk_id)
  }
}

spec fn Order.bytes_to(self, disk_id: Int) -> Int {
  if self is :move(move) and move.to_disk_id == disk_id { move.bytes } else { 0 }
}

spec fn Shelves.safe_holders_beyond(self, orders: [Order], job: Int, bytes: Int) -> Int {
  @disks.count(
    (id, disk) => disk.holds_safely(job, bytes) and not orders.has(:wipe(Wipe { disk_id: id }))
  )
}

pub data RefusedStep { number: Int, refusal: Refusal }  // Steps are counted from 1.

// Fails unless each of the orders is safe once those before it have been confirmed.
pub fn check_orders(take shop: Shelves, orders: [Order]) {
  // The rules are asked about each order in turn, and nothing else refuses one.
  claim before Shelves.confirm(_, order) { orders.get(Shelves.confirm.calls.size) == some(order) }
  claim succeeds == (Shelves.confirm never failed)
  claim if succeeds { Shelves.confirm.calls.size == orders.size }

  // Each is tried on the shelves as the one before left them.
  claim before Shelves.confirm(tried, _) {
    if Shelves.confirm.calls.size == 0 {
      identical(tried, shop)
    } else {
      last Shelves.confirm(left, _) returned _ and identical(tried, left)
    }
  }

  // Each usable copy of an active job that the orders wipe has verified ones, at least as large, on
  // as many unsealed disks as its job keeps, and none of the orders wipes those.
  claim every id, disk in shop.disks {
    every held in disk.copies {
      if succeeds and orders.has(:wipe(Wipe { disk_id: id })) and shop.protects(held) {
        shop.safe_holders_beyond(orders, held.job_id, held.bytes)
          >= shop.copies_to_keep(held.job_id)
      }
    }
  }

  // No move is to a retired disk, or from one, whatever steps came before it.
  claim every order in orders {
    if succeeds and order is :move(move) {
      shop.is_in_service(move.to_disk_id) and shop.is_in_service(move.from_disk_id)
    }
  }

  // A refusal names the step that the rules refused.
  claim if fails RefusedStep { number, .. } { number == Shelves.confirm.calls.size }

  // All of the moves to a disk fit beside what it holds, found copies included.
  claim if succeeds {
    every id, disk in shop.disks {
      arriving = orders.sum(order => order.bytes_to(id))
      arriving == 0 or disk.copies.sum(held => held.bytes) + arriving <= disk.capacity
    }
  }

  spec start = shop
  for at, order in orders {
    invariant Shelves.confirm.calls.size == at
    invariant identical(shop.inactive, start.inactive)
      and identical(shop.keep_copies, start.keep_copies)
    invariant every id: Int { shop.disks.has(id) == start.disks.has(id) }
    invariant every id: Int { shop.is_in_service(id) == start.is_in_service(id) }
    invariant every each in orders[..at] {
      if each is :move(move) {
        start.is_in_service(move.to_disk_id) and start.is_in_service(move.from_disk_id)
      }
    }

    invariant every id, was in start.disks {
      shop.disks[id].capacity == was.capacity
        and shop.disks[id].used == was.used + orders[..at].sum(each => each.bytes_to(id))
        and (shop.disks[id].used == was.used or shop.disks[id].used <= was.capacity)
    }

    invariant every id, disk in shop.disks {
      every job: Int, bytes: Int {
        if disk.holds_safely(job, bytes) {
          start.disks[id].holds_safely(job, bytes)
            and not orders[..at].has(:wipe(Wipe { disk_id: id }))
        }
      }
    }

    invariant every id, was in start.disks {
      every held in was.copies {
        shop.disks[id].copies.has(held)
          and if orders[..at].has(:wipe(Wipe { disk_id: id })) and start.protects(held) {
            shop.safe_holders(held.job_id, held.bytes) >= start.copies_to_keep(held.job_id)
          }
      }
    }

    shop.confirm(order) catch refusal { fail RefusedStep { number: at + 1, refusal } }
  }

  prove every job: Int, bytes: Int {
    shop.safe_holders(job, bytes) <= start.safe_holders_beyond(orders, job, bytes)
  }
}
