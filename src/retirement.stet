// A manager retires a disk that has died, and may put it back in service.
//
// Nothing on a retired disk is usable. A copy that's unusable only for that reason is marked as
// written off, so that it can be restored with its disk. copies.stet puts that mark on a copy
// that's found there, and takes it off one that's reported unusable. The rules of shelves.stet keep
// new copies and moves away.
import json { Json }
import server/db { Tx }
import server/http
import server/row
import server/row_ids { Id }
import server/verbs { Verbs }
import ./access { Disks, Login, Manager, Staff }
import ./disks { Disk }
import ./register
import ./wipes

pub fn add_routes(edit router: http.Router<Login>) {
  // The spares of all of a disk's jobs are counted without a pause, for every wipe that's approved.
  router.with(http.Options { cpu: 10s }, long => long.change("PUT /disks/:id/retired", set_retired))
}

data NewRetired is Json { retired: Bool }

fn set_retired(manager: Manager, edit tx: Tx, id: Int, new: NewRetired) -> Disk {
  tx.must_change("update {access.disks(manager.staff)} set retired = {new.retired} where id = {id}")
  if new.retired { write_off(manager, edit tx, id) } else { restore(manager, edit tx, id) }
  disks.show_disk(manager.staff, edit tx, id)
}

// Makes each usable copy on the disk unusable, and each move to it, until they're restored.
fn write_off(manager: Manager, edit tx: Tx, disk_id: Int) {
  staff = manager.staff
  job_ids = tx.execute_all<Int>("""
    update {access.copies(staff)}
    set condition = 'unusable', is_written_off = true,
      checked_by = {access.account_id(staff)}, checked_at = now()
    where disk_id = {disk_id} and condition <> 'unusable' returning job_id
    """)
  wipes.withdraw_if_unsafe(staff, edit tx, job_ids)
}

// The disk's written-off copies are protected again, but aren't spares until they've been checked.
fn restore(manager: Manager, edit tx: Tx, disk_id: Int) {
  job_ids = tx.execute_all<Int>("""
    update {access.copies(manager.staff)}
    set condition = 'unverified', is_written_off = false, checked_by = null, checked_at = null
    where disk_id = {disk_id} and is_written_off returning job_id
    """)
  wipes.withdraw_if_unsafe(manager.staff, edit tx, job_ids)
}

pub fn check_in_service(staff: Staff, edit tx: Tx, disk_id: Id<Disks>) {
  if row.required(tx.one<Bool>("select retired from {access.disks(staff)} where id = {disk_id}")) {
    fail register.refuse(:disk_retired)
  }
}
