// The tables, and the order in which the database was built up. The rules that it checks today are
// in database/rules.stet. Those from database/dropped.stet are dropped again by a later step.
import server/db
import server/db_rules
import server/idempotency_sql
import server/jobs_sql
import ./database/dropped
import ./database/rules

pub type Migrations {}

// At startup the server runs any of these that it hasn't run before. To change a table, add a step
// at the end, and never edit one that has run.
pub Migrations is db.Schema {
  steps = [
    // Another app has another id, so neither starts on the other's database.
    db.app_id("fbfb4050f465d27f"),
    idempotency_sql.create_table,
    jobs_sql.create_calls_table,
    db.step(
      "create_account",
      """
        create table account (
          id bigserial primary key,
          name text not null,
          role text not null check (role in ('customer', 'technician', 'manager')),
          token_hash bytea unique);
        insert into account (name, role) values ('admin', 'manager')
        """,
    ),
    db.step(
      "create_disk",
      """
        create table disk (
          id bigserial primary key,
          label text not null,
          shelf text not null,
          capacity_bytes bigint not null check (capacity_bytes > 0));
        create unique index disk_label on disk (lower(label))
        """,
    ),
    db.step(
      "create_job",
      """
        create table job (
          id bigserial primary key,
          customer_id bigint not null references account,
          title text not null,
          retain_until timestamptz not null);
        create index job_by_customer on job (customer_id, id)
        """,
    ),
    db.step(
      "add_job_erasure",
      """
        alter table job
          add state text not null default 'active' check (state in ('active', 'erasing', 'disposed')),
          add erasure_reason text check (erasure_reason in ('requested', 'retention_ended')),
          add erasure_started_at timestamptz,
          add check ((state = 'active') = (erasure_reason is null)),
          add check ((state = 'active') = (erasure_started_at is null));
        create index job_by_state on job (state, id);
        create index job_by_retention on job (retain_until) where state = 'active'
        """,
    ),
    db.step(
      "create_wipe",
      """
        create table wipe (
          id bigserial primary key,
          disk_id bigint not null references disk,
          state text not null default 'approved' check (state in ('approved', 'done', 'withdrawn')),
          approved_by bigint not null references account,
          approved_at timestamptz not null default now(),
          closed_by bigint references account,
          closed_at timestamptz,
          check ((state = 'approved') = (closed_at is null)));
        create index wipe_by_disk on wipe (disk_id, id);
        create unique index one_open_wipe on wipe (disk_id) where state = 'approved'
        """,
    ),
    // A copy's row stays after its disk is wiped, as the record of where the job has been.
    db.step(
      "create_job_copy",
      """
        create table job_copy (
          id bigserial primary key,
          job_id bigint not null references job,
          disk_id bigint not null references disk,
          bytes bigint not null check (bytes > 0),
          condition text not null
            check (condition in ('expected', 'unverified', 'verified', 'unusable')),
          moved_from_disk_id bigint references disk,
          recorded_by bigint not null references account,
          recorded_at timestamptz not null default now(),
          checked_by bigint references account,
          checked_at timestamptz,
          wipe_id bigint references wipe);
        create index copy_by_wipe on job_copy (wipe_id) where wipe_id is not null;
        create index copy_on_disk on job_copy (disk_id) where wipe_id is null;
        create index copy_by_job on job_copy (job_id, id);
        create index copy_by_disk on job_copy (disk_id, id)
        """,
    ),
    dropped.copies_fit_their_disk,
    dropped.wipe_spares_active_jobs,
    rules.wipe_starts_approved,
    rules.copy_ends_by_its_wipe,
    rules.copy_is_never_forgotten,
    db.step(
      "add_job_disposal",
      """
        alter table job
          add disposed_at timestamptz,
          add check ((state = 'disposed') = (disposed_at is not null))
        """,
    ),
    rules.disposed_job_is_wiped,
    rules.wipe_is_closed_once,
    rules.wipe_is_closed_later,
    rules.done_wipe_ends_every_copy,
    rules.withdrawn_wipe_leaves_none_verified,
    rules.copy_ends_as_its_wipe_is_done,
    rules.copy_starts_unwiped,
    dropped.sealed_disk_takes_no_copy,
    rules.copy_keeps_its_origin,
    rules.move_is_confirmed_by_a_manager,
    rules.copy_never_becomes_expected,
    rules.move_starts_expected,
    // ADMIN_TOKEN is the only way to sign in as account 1, so changing it shuts everyone else out.
    db.step(
      "admin_has_no_stored_token",
      """
        update account set token_hash = null where id = 1;
        alter table account add constraint admin_has_no_stored_token check (id <> 1 or token_hash is null)
        """,
    ),
    // An older build can't read a disk that's over its capacity.
    db.step("add_found_copies", "alter table job_copy add is_found boolean not null default false")
      .block_rollback(),
    rules.copy_stays_found_or_not,
    rules.copies_fit_their_disk_unless_found,
    db_rules.drop("copies_fit_their_disk"),
    rules.sealed_disk_takes_no_copy_2,
    db_rules.drop("sealed_disk_takes_no_copy"),
    // Withdraws the approvals that the next rule refuses. A wipe has to name who closed it, so
    // these name the admin.
    db.step(
      "withdraw_wipes_with_small_spares",
      """
        with withdrawn as (
          update wipe set state = 'withdrawn', closed_by = 1, closed_at = now()
          where state = 'approved' and exists (
            select 1 from job_copy held join job on job.id = held.job_id
            where held.disk_id = wipe.disk_id and held.wipe_id is null
              and held.condition <> 'unusable' and job.state = 'active'
              and not exists (
                select 1 from job_copy spare
                where spare.job_id = job.id and spare.wipe_id is null
                  and spare.condition = 'verified' and spare.bytes >= held.bytes
                  and spare.disk_id not in (select disk_id from wipe where state = 'approved')))
          returning disk_id)
        update job_copy set condition = 'unverified', checked_by = null, checked_at = null
        where disk_id in (select disk_id from withdrawn) and wipe_id is null and condition = 'verified'
        """,
    ),
    dropped.wipe_leaves_a_spare_as_large,
    db_rules.drop("wipe_spares_active_jobs"),
    db.step(
      "add_erasure_started_by",
      """
        alter table job
          add erasure_started_by bigint references account,
          add constraint only_a_request_has_a_starter
            check (erasure_started_by is null or erasure_reason is not distinct from 'requested')
        """,
    ),
    rules.erasure_is_by_customer_or_manager,
    rules.erasure_keeps_its_starter,
    // An older build would plan wipes, and keep approvals, as if every job kept one copy.
    db.step(
      "add_keep_copies",
      """
        alter table job
          add keep_copies integer not null default 1 check (keep_copies between 1 and 5);
        create index job_keeping_several on job (id, keep_copies)
          where state = 'active' and keep_copies > 1
        """,
    ).block_rollback(),
    rules.wipe_leaves_enough_spares,
    db_rules.drop("wipe_leaves_a_spare_as_large"),
    // An older build would plan moves to a retired disk.
    db.step("add_disk_retired", "alter table disk add retired boolean not null default false")
      .block_rollback(),
    rules.retired_disk_has_no_usable_copy,
    // A written-off copy is unusable only because its disk is retired. An older build would leave
    // that mark on one that's been reported unusable.
    db.step(
      "add_written_off_copies",
      """
        alter table job_copy
          add is_written_off boolean not null default false,
          add constraint written_off_copy_is_unusable check (not is_written_off or condition = 'unusable')
        """,
    ).block_rollback(),
  ]
}
