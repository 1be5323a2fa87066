// The shared disks, the shelves that they're on, and which have been retired.
import error
import json { Json }
import sql { Row }
import unicode
import server/db { Page, Tx }
import server/http { Created }
import server/owned
import server/row
import server/row_ids { Id }
import server/verbs { Verbs }
import ./access { Disks, Login, Manager, Staff }
import ./copies
import ./shelves { ByteCount }

pub fn add_routes(edit router: http.Router<Login>) {
  router.change("POST /disks", record_disk)
  router.read("GET /disks", list_disks)
  router.query("GET /disks/:id", show_disk)
  router.change("PUT /disks/:id/shelf", reshelve)

  // The spares of all of a disk's jobs are counted without a pause, for every wipe that's approved.
  router.with(http.Options { cpu: 10s }, long => long.change("PUT /disks/:id/retired", set_retired))
}

data Disk is Json, Row {
  id: Id<Disks>,
  label: Text,
  shelf: Text,
  capacity_bytes: Int,
  used_bytes: Int,
  retired: Bool,
}

fn with_use(staff: Staff) -> sql.Rows<Disk> {
  """
    select disk.*,
      (select coalesce(sum(bytes), 0) from {access.copies(staff)} where disk_id = disk.id)::bigint
        as used_bytes
    from {access.disks(staff)}
    """
}

fn list_disks(staff: Staff, paging: owned.Wanted<100>) -> Page<Disk> {
  db.page<Disk>(with_use(staff), "id", paging.page())
}

fn show_disk(staff: Staff, edit tx: Tx, id: Int) -> Disk {
  error.found(tx.find<Disk>(with_use(staff), id))
}

type Label = Text
  where it.char_count() <= 100 and label_key(it) != "",
    "must have 1 to 100 characters, and can't be blank"

// What a person reads on the sticker. If one disk were recorded twice, a copy on it could pass for
// its own spare.
fn label_key(label: Str) -> Text {
  var seen = ""
  for c in label.chars {
    if c.is_space() or (unicode.is_printable(c) and not unicode.is_default_ignorable(c)) {
      seen.push_char(c)
    }
  }

  // This follows nfkc, which turns other characters into dashes.
  var plain = ""
  for c in unicode.nfkc(seen).chars { plain.push_char(read_as(c)) }
  unicode.name_key(unicode.words(plain).join(" "))
}

table read_as(c: Char) -> Char {
  '\u{2010}'..='\u{2015}' or '\u{2212}' => '-'  // Hyphens, dashes and the minus sign.
  '\u{2800}'                            => ' '  // The braille blank.
  else                                  => c
}

pub fn has_label(staff: Staff, edit tx: Tx, id: Int, label: Str) -> Bool {
  stored = row.required(tx.one<Text>("select label from {access.disks(staff)} where id = {id}"))
  label_key(label) == label_key(stored)
}

type Shelf = Text where 1 <= it.char_count() <= 100

data NewDisk is Json { label: Label, shelf: Shelf, capacity_bytes: ByteCount }

fn record_disk(staff: Staff, edit tx: Tx, new: NewDisk) -> Created<Disk> {
  (disks, key) = (access.disks(staff), label_key(new.label))
  taken = error.conflict("Another disk has that label.", code: "label_taken")
  if tx.all<Text>("select label from {disks}").any(label => label_key(label) == key) { fail taken }

  id = tx.execute_one<Int>("""
    insert into {disks} (label, shelf, capacity_bytes)
    values ({new.label}, {new.shelf}, {new.capacity_bytes})
    on conflict do nothing returning id
    """)
    else fail taken

  Created(show_disk(staff, edit tx, id))
}

data NewShelf is Json { shelf: Shelf }

fn reshelve(staff: Staff, edit tx: Tx, id: Int, new: NewShelf) -> Disk {
  tx.must_change("update {access.disks(staff)} set shelf = {new.shelf} where id = {id}")
  show_disk(staff, edit tx, id)
}

data NewRetired is Json { retired: Bool }

fn set_retired(manager: Manager, edit tx: Tx, id: Int, new: NewRetired) -> Disk {
  tx.must_change("update {access.disks(manager.staff)} set retired = {new.retired} where id = {id}")
  if new.retired {
    copies.write_off(manager, edit tx, id)
  } else {
    copies.restore(manager, edit tx, id)
  }

  show_disk(manager.staff, edit tx, id)
}
