// The tables, and the rules that the database checks before each commit.
import server/db
import server/db_rules
import server/idempotency_sql
import server/jobs_sql

pub type Migrations {}

// At startup the server runs any of these that it hasn't run before. To change a table, add a step
// at the end, and never edit one that has run.
pub Migrations is db.Schema {
  steps = [
    // Another app has another id, so neither starts on the other's database.
    db.app_id("fbfb4050f465d27f"),
    idempotency_sql.create_table,
    jobs_sql.create_calls_table,
    db.step(
      "create_account",
      """
        create table account (
          id bigserial primary key,
          name text not null,
          role text not null check (role in ('customer', 'technician', 'manager')),
          token_hash bytea unique);
        insert into account (name, role) values ('admin', 'manager')
        """,
    ),
    db.step(
      "create_disk",
      """
        create table disk (
          id bigserial primary key,
          label text not null,
          shelf text not null,
          capacity_bytes bigint not null check (capacity_bytes > 0));
        create unique index disk_label on disk (lower(label))
        """,
    ),
    db.step(
      "create_job",
      """
        create table job (
          id bigserial primary key,
          customer_id bigint not null references account,
          title text not null,
          retain_until timestamptz not null);
        create index job_by_customer on job (customer_id, id)
        """,
    ),
    db.step(
      "add_job_erasure",
      """
        alter table job
          add state text not null default 'active' check (state in ('active', 'erasing', 'disposed')),
          add erasure_reason text check (erasure_reason in ('requested', 'retention_ended')),
          add erasure_started_at timestamptz,
          add check ((state = 'active') = (erasure_reason is null)),
          add check ((state = 'active') = (erasure_started_at is null));
        create index job_by_state on job (state, id);
        create index job_by_retention on job (retain_until) where state = 'active'
        """,
    ),
    db.step(
      "create_wipe",
      """
        create table wipe (
          id bigserial primary key,
          disk_id bigint not null references disk,
          state text not null default 'approved' check (state in ('approved', 'done', 'withdrawn')),
          approved_by bigint not null references account,
          approved_at timestamptz not null default now(),
          closed_by bigint references account,
          closed_at timestamptz,
          check ((state = 'approved') = (closed_at is null)));
        create index wipe_by_disk on wipe (disk_id, id);
        create unique index one_open_wipe on wipe (disk_id) where state = 'approved'
        """,
    ),
    // A copy's row stays after its disk is wiped, as the record of where the job has been.
    db.step(
      "create_job_copy",
      """
        create table job_copy (
          id bigserial primary key,
          job_id bigint not null references job,
          disk_id bigint not null references disk,
          bytes bigint not null check (bytes > 0),
          condition text not null
            check (condition in ('expected', 'unverified', 'verified', 'unusable')),
          moved_from_disk_id bigint references disk,
          recorded_by bigint not null references account,
          recorded_at timestamptz not null default now(),
          checked_by bigint references account,
          checked_at timestamptz,
          wipe_id bigint references wipe);
        create index copy_by_wipe on job_copy (wipe_id) where wipe_id is not null;
        create index copy_on_disk on job_copy (disk_id) where wipe_id is null;
        create index copy_by_job on job_copy (job_id, id);
        create index copy_by_disk on job_copy (disk_id, id)
        """,
    ),
    db_rules.always(
      "copies_fit_their_disk",
      "disk",
      """
        capacity_bytes >= (
          select coalesce(sum(bytes), 0) from job_copy where disk_id = disk.id and wipe_id is null)
        """,
    ),
    // This is stated of the job. Stated of the wipe, it reads the whole disk for each copy on it.
    db_rules.always(
      "wipe_spares_active_jobs",
      "job",
      """
        state <> 'active'
          or not exists (
            select 1 from job_copy held join wipe on wipe.disk_id = held.disk_id
            where held.job_id = job.id and held.wipe_id is null and held.condition <> 'unusable'
              and wipe.state = 'approved')
          or exists (
            select 1 from job_copy spare
            where spare.job_id = job.id and spare.wipe_id is null and spare.condition = 'verified'
              and not exists (
                select 1 from wipe where wipe.disk_id = spare.disk_id and wipe.state = 'approved'))
        """,
    ),
    db_rules.on_insert(
      "wipe_starts_approved",
      "wipe",
      """
        new.state = 'approved'
          and exists (select 1 from account where id = new.approved_by and role = 'manager')
        """,
    ),
    db_rules.on_update(
      "copy_ends_by_its_wipe",
      "job_copy",
      """
        old.wipe_id is null and (new.wipe_id is null or exists (
          select 1 from wipe where id = new.wipe_id and disk_id = new.disk_id and state = 'done'))
        """,
    ),
    db_rules.on_delete("copy_is_never_forgotten", "job_copy", "false"),
    db.step(
      "add_job_disposal",
      """
        alter table job
          add disposed_at timestamptz,
          add check ((state = 'disposed') = (disposed_at is not null))
        """,
    ),
    db_rules.always(
      "disposed_job_is_wiped",
      "job",
      """
        state <> 'disposed'
          or not exists (select 1 from job_copy where job_id = job.id and wipe_id is null)
        """,
    ),
    db_rules.on_update(
      "wipe_is_closed_once",
      "wipe",
      """
        old.state = 'approved' and new.state <> 'approved' and new.closed_by is not null
          and new.disk_id = old.disk_id
          and new.approved_by = old.approved_by and new.approved_at = old.approved_at
        """,
    ),
    // Otherwise wipe_spares_active_jobs, which is checked at the commit, would never see the wipe.
    db_rules.on_insert(
      "wipe_is_closed_later",
      "wipe",
      "exists (select 1 from wipe where id = new.id and state = 'approved')",
    ),
    db_rules.on_update(
      "done_wipe_ends_every_copy",
      "wipe",
      """
        new.state <> 'done'
          or not exists (select 1 from job_copy where disk_id = new.disk_id and wipe_id is null)
        """,
    ),
    db_rules.on_update(
      "withdrawn_wipe_leaves_none_verified",
      "wipe",
      """
        new.state <> 'withdrawn' or not exists (
          select 1 from job_copy
          where disk_id = new.disk_id and wipe_id is null and condition = 'verified')
        """,
    ),
    // Disks are used again, so an earlier wipe of the same disk mustn't count for a later copy.
    // xmin is the transaction that last wrote a row. Times can't say which came first, since they
    // may tie, and a clock may be set back.
    db_rules.on_update(
      "copy_ends_as_its_wipe_is_done",
      "job_copy",
      """
        new.wipe_id is null
          or exists (select 1 from wipe where id = new.wipe_id and xmin = new.xmin)
        """,
    ),
    db_rules.on_insert("copy_starts_unwiped", "job_copy", "new.wipe_id is null"),
    // A disk stays sealed to the end of the transaction that closes its wipe, or that could add a
    // copy and then end it.
    db_rules.on_insert(
      "sealed_disk_takes_no_copy",
      "job_copy",
      """
        not exists (
          select 1 from wipe where disk_id = new.disk_id and (state = 'approved' or xmin = new.xmin))
        """,
    ),
    db_rules.on_update(
      "copy_keeps_its_origin",
      "job_copy",
      """
        new.job_id = old.job_id and new.disk_id = old.disk_id
          and new.moved_from_disk_id is not distinct from old.moved_from_disk_id
          and new.recorded_by = old.recorded_by and new.recorded_at = old.recorded_at
        """,
    ),
    // Technicians take every expected copy as an order to move, so only a manager may make one.
    db_rules.on_insert(
      "move_is_confirmed_by_a_manager",
      "job_copy",
      """
        new.condition <> 'expected'
          or exists (select 1 from account where id = new.recorded_by and role = 'manager')
        """,
    ),
    db_rules.on_update(
      "copy_never_becomes_expected",
      "job_copy",
      "new.condition <> 'expected' or old.condition = 'expected'",
    ),
    db_rules.on_insert(
      "move_starts_expected",
      "job_copy",
      "(new.condition = 'expected') = (new.moved_from_disk_id is not null)",
    ),
    // ADMIN_TOKEN is the only way to sign in as account 1, so changing it shuts everyone else out.
    db.step(
      "admin_has_no_stored_token",
      """
        update account set token_hash = null where id = 1;
        alter table account add constraint admin_has_no_stored_token check (id <> 1 or token_hash is null)
        """,
    ),
    // An older build can't read a disk that's over its capacity.
    db.step("add_found_copies", "alter table job_copy add is_found boolean not null default false")
      .block_rollback(),
    db_rules.on_update("copy_stays_found_or_not", "job_copy", "new.is_found = old.is_found"),
    // Each copy that wasn't found fits beside all of those before it, and none exceeds its disk.
    db_rules.always(
      "copies_fit_their_disk_unless_found",
      "disk",
      """
        capacity_bytes >= (
          select coalesce(sum(bytes), 0) from job_copy
          where disk_id = disk.id and wipe_id is null and id <= (
            select max(placed.id) from job_copy placed
            where placed.disk_id = disk.id and placed.wipe_id is null and not placed.is_found))
        and capacity_bytes >= (
          select coalesce(max(bytes), 0) from job_copy where disk_id = disk.id and wipe_id is null)
        """,
    ),
    db_rules.drop("copies_fit_their_disk"),
    // A found copy may be added by the transaction that withdraws its disk's approval.
    db_rules.on_insert(
      "sealed_disk_takes_no_copy_2",
      "job_copy",
      """
        not exists (
          select 1 from wipe
          where disk_id = new.disk_id and (state = 'approved' or xmin = new.xmin)
            and not (new.is_found and state = 'withdrawn'))
        """,
    ),
    db_rules.drop("sealed_disk_takes_no_copy"),
    // Withdraws the approvals that the next rule refuses. A wipe has to name who closed it, so
    // these name the admin.
    db.step(
      "withdraw_wipes_with_small_spares",
      """
        with withdrawn as (
          update wipe set state = 'withdrawn', closed_by = 1, closed_at = now()
          where state = 'approved' and exists (
            select 1 from job_copy held join job on job.id = held.job_id
            where held.disk_id = wipe.disk_id and held.wipe_id is null
              and held.condition <> 'unusable' and job.state = 'active'
              and not exists (
                select 1 from job_copy spare
                where spare.job_id = job.id and spare.wipe_id is null
                  and spare.condition = 'verified' and spare.bytes >= held.bytes
                  and spare.disk_id not in (select disk_id from wipe where state = 'approved')))
          returning disk_id)
        update job_copy set condition = 'unverified', checked_by = null, checked_at = null
        where disk_id in (select disk_id from withdrawn) and wipe_id is null and condition = 'verified'
        """,
    ),
    // It compares the job's largest usable copy on a sealed disk with its largest verified one
    // elsewhere. A join, or a search for each copy's spare, is too slow for a job on many disks.
    db_rules.always(
      "wipe_leaves_a_spare_as_large",
      "job",
      """
        state <> 'active' or (
          select coalesce(max(held.bytes) filter (where held.condition <> 'unusable' and exists (
              select 1 from wipe where wipe.disk_id = held.disk_id and wipe.state = 'approved')), 0)
            <= coalesce(max(held.bytes) filter (where held.condition = 'verified' and not exists (
              select 1 from wipe where wipe.disk_id = held.disk_id and wipe.state = 'approved')), 0)
          from job_copy held where held.job_id = job.id and held.wipe_id is null)
        """,
    ),
    db_rules.drop("wipe_spares_active_jobs"),
    db.step(
      "add_erasure_started_by",
      """
        alter table job
          add erasure_started_by bigint references account,
          add constraint only_a_request_has_a_starter
            check (erasure_started_by is null or erasure_reason is not distinct from 'requested')
        """,
    ),
    db_rules.on_update(
      "erasure_is_by_customer_or_manager",
      "job",
      """
        old.state <> 'active' or new.erasure_reason is distinct from 'requested' or exists (
          select 1 from account
          where id = new.erasure_started_by and (id = new.customer_id or role = 'manager'))
        """,
    ),
    db_rules.on_update(
      "erasure_keeps_its_starter",
      "job",
      "old.state = 'active' or new.erasure_started_by is not distinct from old.erasure_started_by",
    ),
    // An older build would plan wipes, and keep approvals, as if every job kept one copy.
    db.step(
      "add_keep_copies",
      """
        alter table job
          add keep_copies integer not null default 1 check (keep_copies between 1 and 5);
        create index job_keeping_several on job (id, keep_copies)
          where state = 'active' and keep_copies > 1
        """,
    ).block_rollback(),
    // It ranks the unsealed disks by the job's largest verified copy on each. The last one that the
    // job keeps has to have a spare for its largest usable copy on a sealed disk.
    db_rules.always(
      "wipe_leaves_enough_spares",
      "job",
      """
        state <> 'active' or (
          select coalesce(max(place.usable) filter (where place.is_sealed), 0) <= coalesce((
            array_agg(place.verified order by place.verified desc nulls last)
              filter (where not place.is_sealed))[job.keep_copies], 0)
          from (
            select max(held.bytes) as usable,
              max(held.bytes) filter (where held.condition = 'verified') as verified,
              exists (
                select 1 from wipe where wipe.disk_id = held.disk_id and wipe.state = 'approved'
                ) as is_sealed
            from job_copy held
            where held.job_id = job.id and held.wipe_id is null and held.condition <> 'unusable'
            group by held.disk_id) place)
        """,
    ),
    db_rules.drop("wipe_leaves_a_spare_as_large"),
    // An older build would plan moves to a retired disk.
    db.step("add_disk_retired", "alter table disk add retired boolean not null default false")
      .block_rollback(),
    db_rules.always(
      "retired_disk_has_no_usable_copy",
      "disk",
      """
        not retired or not exists (
          select 1 from job_copy
          where disk_id = disk.id and wipe_id is null and condition <> 'unusable')
        """,
    ),
    // A written-off copy is unusable only because its disk is retired. An older build would leave
    // that mark on one that's been reported unusable.
    db.step(
      "add_written_off_copies",
      """
        alter table job_copy
          add is_written_off boolean not null default false,
          add constraint written_off_copy_is_unusable check (not is_written_off or condition = 'unusable')
        """,
    ).block_rollback(),
  ]
}
