// The tables, and the rules that the database checks before each commit.
import server/db
import server/db_rules
import server/idempotency_sql
import server/jobs_sql

pub type Migrations {}

// At startup the server runs any of these that it hasn't run before. To change a table, add a step
// at the end, and never edit one that has run.
pub Migrations is db.Schema {
  steps = [
    // Another app has another id, so neither starts on the other's database.
    db.app_id("fbfb4050f465d27f"),
    idempotency_sql.create_table,
    jobs_sql.create_calls_table,
    db.step(
      "create_account",
      """
        create table account (
          id bigserial primary key,
          name text not null,
          role text not null check (role in ('customer', 'technician', 'manager')),
          token_hash bytea unique);
        insert into account (name, role) values ('admin', 'manager')
        """,
    ),
    db.step(
      "create_disk",
      """
        create table disk (
          id bigserial primary key,
          label text not null,
          shelf text not null,
          capacity_bytes bigint not null check (capacity_bytes > 0));
        create unique index disk_label on disk (lower(label))
        """,
    ),
    db.step(
      "create_job",
      """
        create table job (
          id bigserial primary key,
          customer_id bigint not null references account,
          title text not null,
          retain_until timestamptz not null);
        create index job_by_customer on job (customer_id, id)
        """,
    ),
    db.step(
      "add_job_erasure",
      """
        alter table job
          add state text not null default 'active' check (state in ('active', 'erasing', 'disposed')),
          add erasure_reason text check (erasure_reason in ('requested', 'retention_ended')),
          add erasure_started_at timestamptz,
          add check ((state = 'active') = (erasure_reason is null)),
          add check ((state = 'active') = (erasure_started_at is null));
        create index job_by_state on job (state, id);
        create index job_by_retention on job (retain_until) where state = 'active'
        """,
    ),
    db.step(
      "create_job_copy",
      """
        create table job_copy (
          id bigserial primary key,
          job_id bigint not null references job,
          disk_id bigint not null references disk,
          bytes bigint not null check (bytes > 0),
          condition text not null check (condition in ('unverified', 'verified', 'unusable')),
          recorded_by bigint not null references account,
          recorded_at timestamptz not null default now(),
          checked_by bigint references account,
          checked_at timestamptz);
        create index copy_by_job on job_copy (job_id, id);
        create index copy_by_disk on job_copy (disk_id, id)
        """,
    ),
    db_rules.always(
      "copies_fit_their_disk",
      "disk",
      """
        capacity_bytes >= (select coalesce(sum(bytes), 0) from job_copy where disk_id = disk.id)
        """,
    ),
  ]
}
