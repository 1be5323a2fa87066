// The shared disks, and the shelves that they're on.
import error
import json { Json }
import sql { Row }
import server/db { Page, Tx }
import server/http { Created }
import server/owned
import server/row_ids { Id }
import server/verbs { Verbs }
import ./access { Disks, Login, Staff }
import ./labels { Label }
import ./shelves { ByteCount }

pub fn add_routes(edit router: http.Router<Login>) {
  router.change("POST /disks", record_disk)
  router.read("GET /disks", list_disks)
  router.query("GET /disks/:id", show_disk)
  router.change("PUT /disks/:id/shelf", reshelve)
}

pub data Disk is Json, Row {
  id: Id<Disks>,
  label: Text,
  shelf: Text,
  capacity_bytes: Int,
  used_bytes: Int,
  retired: Bool,
}

fn with_use(staff: Staff) -> sql.Rows<Disk> {
  """
    select disk.*,
      (select coalesce(sum(bytes), 0) from {access.copies(staff)} where disk_id = disk.id)::bigint
        as used_bytes
    from {access.disks(staff)}
    """
}

fn list_disks(staff: Staff, paging: owned.Wanted<100>) -> Page<Disk> {
  db.page<Disk>(with_use(staff), "id", paging.page())
}

pub fn show_disk(staff: Staff, edit tx: Tx, id: Int) -> Disk {
  error.found(tx.find<Disk>(with_use(staff), id))
}

type Shelf = Text where 1 <= it.char_count() <= 100

data NewDisk is Json { label: Label, shelf: Shelf, capacity_bytes: ByteCount }

fn record_disk(staff: Staff, edit tx: Tx, new: NewDisk) -> Created<Disk> {
  taken = error.conflict("Another disk has that label.", code: "label_taken")
  if labels.is_taken(staff, edit tx, new.label) { fail taken }

  id = tx.execute_one<Int>("""
    insert into {access.disks(staff)} (label, shelf, capacity_bytes)
    values ({new.label}, {new.shelf}, {new.capacity_bytes})
    on conflict do nothing returning id
    """)
    else fail taken

  Created(show_disk(staff, edit tx, id))
}

data NewShelf is Json { shelf: Shelf }

fn reshelve(staff: Staff, edit tx: Tx, id: Int, new: NewShelf) -> Disk {
  tx.must_change("update {access.disks(staff)} set shelf = {new.shelf} where id = {id}")
  show_disk(staff, edit tx, id)
}
