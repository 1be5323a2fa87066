// None of these rules is in force. They're only here because steps that have run must stay as they
// are. rules.stet has those that replaced them.
import server/db_rules

// Replaced by copies_fit_their_disk_unless_found.
pub const copies_fit_their_disk = db_rules.always(
  "copies_fit_their_disk",
  "disk",
  """
    capacity_bytes >= (
      select coalesce(sum(bytes), 0) from job_copy where disk_id = disk.id and wipe_id is null)
    """,
)

// Replaced by sealed_disk_takes_no_copy_2, which allows for found copies.
pub const sealed_disk_takes_no_copy = db_rules.on_insert(
  "sealed_disk_takes_no_copy",
  "job_copy",
  """
    not exists (
      select 1 from wipe where disk_id = new.disk_id and (state = 'approved' or xmin = new.xmin))
    """,
)

// Replaced by the next one, since it let a smaller copy pass as a spare.
pub const wipe_spares_active_jobs = db_rules.always(
  "wipe_spares_active_jobs",
  "job",
  """
    state <> 'active'
      or not exists (
        select 1 from job_copy held join wipe on wipe.disk_id = held.disk_id
        where held.job_id = job.id and held.wipe_id is null and held.condition <> 'unusable'
          and wipe.state = 'approved')
      or exists (
        select 1 from job_copy spare
        where spare.job_id = job.id and spare.wipe_id is null and spare.condition = 'verified'
          and not exists (
            select 1 from wipe where wipe.disk_id = spare.disk_id and wipe.state = 'approved'))
    """,
)

// Replaced by wipe_leaves_enough_spares, which counts as many spares as the job keeps.
pub const wipe_leaves_a_spare_as_large = db_rules.always(
  "wipe_leaves_a_spare_as_large",
  "job",
  """
    state <> 'active' or (
      select coalesce(max(held.bytes) filter (where held.condition <> 'unusable' and exists (
          select 1 from wipe where wipe.disk_id = held.disk_id and wipe.state = 'approved')), 0)
        <= coalesce(max(held.bytes) filter (where held.condition = 'verified' and not exists (
          select 1 from wipe where wipe.disk_id = held.disk_id and wipe.state = 'approved')), 0)
      from job_copy held where held.job_id = job.id and held.wipe_id is null)
    """,
)
