// Every rule that's in force, beside the tables' own constraints. The database checks these before
// each commit, whoever writes.
//
// Each is a step in database.stet that has run, so never edit one. To change a rule, add another
// under a new name, drop the old one, and move that to dropped.stet.
import server/db_rules

// ## Room

// Each copy that wasn't found fits beside all of those before it, and none exceeds its disk.
pub const copies_fit_their_disk_unless_found = db_rules.always(
  "copies_fit_their_disk_unless_found",
  "disk",
  """
    capacity_bytes >= (
      select coalesce(sum(bytes), 0) from job_copy
      where disk_id = disk.id and wipe_id is null and id <= (
        select max(placed.id) from job_copy placed
        where placed.disk_id = disk.id and placed.wipe_id is null and not placed.is_found))
    and capacity_bytes >= (
      select coalesce(max(bytes), 0) from job_copy where disk_id = disk.id and wipe_id is null)
    """,
)

pub const copy_stays_found_or_not =
  db_rules.on_update("copy_stays_found_or_not", "job_copy", "new.is_found = old.is_found")

// ## Spares

// It ranks the unsealed disks by the job's largest verified copy on each. The last one that the
// job keeps has to have a spare for its largest usable copy on a sealed disk.
//
// This is stated of the job. Stated of the wipe, it would read the whole disk for each copy on it.
// A join, or a search for each copy's spare, is too slow for a job on many disks.
pub const wipe_leaves_enough_spares = db_rules.always(
  "wipe_leaves_enough_spares",
  "job",
  """
    state <> 'active' or (
      select coalesce(max(place.usable) filter (where place.is_sealed), 0) <= coalesce((
        array_agg(place.verified order by place.verified desc nulls last)
          filter (where not place.is_sealed))[job.keep_copies], 0)
      from (
        select max(held.bytes) as usable,
          max(held.bytes) filter (where held.condition = 'verified') as verified,
          exists (
            select 1 from wipe where wipe.disk_id = held.disk_id and wipe.state = 'approved'
            ) as is_sealed
        from job_copy held
        where held.job_id = job.id and held.wipe_id is null and held.condition <> 'unusable'
        group by held.disk_id) place)
    """,
)

// ## Wipes

pub const wipe_starts_approved = db_rules.on_insert(
  "wipe_starts_approved",
  "wipe",
  """
    new.state = 'approved'
      and exists (select 1 from account where id = new.approved_by and role = 'manager')
    """,
)

// Otherwise wipe_leaves_enough_spares, which is checked at the commit, would never see the wipe.
pub const wipe_is_closed_later = db_rules.on_insert(
  "wipe_is_closed_later",
  "wipe",
  "exists (select 1 from wipe where id = new.id and state = 'approved')",
)

pub const wipe_is_closed_once = db_rules.on_update(
  "wipe_is_closed_once",
  "wipe",
  """
    old.state = 'approved' and new.state <> 'approved' and new.closed_by is not null
      and new.disk_id = old.disk_id
      and new.approved_by = old.approved_by and new.approved_at = old.approved_at
    """,
)

pub const done_wipe_ends_every_copy = db_rules.on_update(
  "done_wipe_ends_every_copy",
  "wipe",
  """
    new.state <> 'done'
      or not exists (select 1 from job_copy where disk_id = new.disk_id and wipe_id is null)
    """,
)

pub const withdrawn_wipe_leaves_none_verified = db_rules.on_update(
  "withdrawn_wipe_leaves_none_verified",
  "wipe",
  """
    new.state <> 'withdrawn' or not exists (
      select 1 from job_copy
      where disk_id = new.disk_id and wipe_id is null and condition = 'verified')
    """,
)

// ## Sealed and retired disks

// A disk stays sealed to the end of the transaction that closes its wipe, or that could add a copy
// and then end it. But a found copy may be added by the one that withdraws its disk's approval.
pub const sealed_disk_takes_no_copy_2 = db_rules.on_insert(
  "sealed_disk_takes_no_copy_2",
  "job_copy",
  """
    not exists (
      select 1 from wipe
      where disk_id = new.disk_id and (state = 'approved' or xmin = new.xmin)
        and not (new.is_found and state = 'withdrawn'))
    """,
)

pub const retired_disk_has_no_usable_copy = db_rules.always(
  "retired_disk_has_no_usable_copy",
  "disk",
  """
    not retired or not exists (
      select 1 from job_copy
      where disk_id = disk.id and wipe_id is null and condition <> 'unusable')
    """,
)

// ## A copy's history

pub const copy_starts_unwiped =
  db_rules.on_insert("copy_starts_unwiped", "job_copy", "new.wipe_id is null")

pub const copy_keeps_its_origin = db_rules.on_update(
  "copy_keeps_its_origin",
  "job_copy",
  """
    new.job_id = old.job_id and new.disk_id = old.disk_id
      and new.moved_from_disk_id is not distinct from old.moved_from_disk_id
      and new.recorded_by = old.recorded_by and new.recorded_at = old.recorded_at
    """,
)

pub const copy_ends_by_its_wipe = db_rules.on_update(
  "copy_ends_by_its_wipe",
  "job_copy",
  """
    old.wipe_id is null and (new.wipe_id is null or exists (
      select 1 from wipe where id = new.wipe_id and disk_id = new.disk_id and state = 'done'))
    """,
)

// Disks are used again, so an earlier wipe of the same disk mustn't count for a later copy.
// xmin is the transaction that last wrote a row. Times can't say which came first, since they
// may tie, and a clock may be set back.
pub const copy_ends_as_its_wipe_is_done = db_rules.on_update(
  "copy_ends_as_its_wipe_is_done",
  "job_copy",
  """
    new.wipe_id is null
      or exists (select 1 from wipe where id = new.wipe_id and xmin = new.xmin)
    """,
)

pub const copy_is_never_forgotten =
  db_rules.on_delete("copy_is_never_forgotten", "job_copy", "false")

// ## Moves

// Technicians take every expected copy as an order to move, so only a manager may make one.
pub const move_is_confirmed_by_a_manager = db_rules.on_insert(
  "move_is_confirmed_by_a_manager",
  "job_copy",
  """
    new.condition <> 'expected'
      or exists (select 1 from account where id = new.recorded_by and role = 'manager')
    """,
)

pub const copy_never_becomes_expected = db_rules.on_update(
  "copy_never_becomes_expected",
  "job_copy",
  "new.condition <> 'expected' or old.condition = 'expected'",
)

pub const move_starts_expected = db_rules.on_insert(
  "move_starts_expected",
  "job_copy",
  "(new.condition = 'expected') = (new.moved_from_disk_id is not null)",
)

// ## Erasure and disposal

pub const erasure_is_by_customer_or_manager = db_rules.on_update(
  "erasure_is_by_customer_or_manager",
  "job",
  """
    old.state <> 'active' or new.erasure_reason is distinct from 'requested' or exists (
      select 1 from account
      where id = new.erasure_started_by and (id = new.customer_id or role = 'manager'))
    """,
)

pub const erasure_keeps_its_starter = db_rules.on_update(
  "erasure_keeps_its_starter",
  "job",
  "old.state = 'active' or new.erasure_started_by is not distinct from old.erasure_started_by",
)

pub const disposed_job_is_wiped = db_rules.always(
  "disposed_job_is_wiped",
  "job",
  """
    state <> 'disposed'
      or not exists (select 1 from job_copy where job_id = job.id and wipe_id is null)
    """,
)
