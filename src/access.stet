// Who is calling, and which rows they may reach. A statement takes each table from one of these
// functions, and the library adds the owner's condition, so a handler can't forget it.

import json { Json }
import keys
import sql { Row }
import server/auth
import server/http { MaybeStaff, SignedIn, Staff }
import server/row_ids
import server/tables
import server/verbs

// ## Callers
// A handler's first parameter says who may call it. Technicians and managers are both Staff.

// In order of rank, since the library knows a role by its number.
pub type Role = customer | technician | manager
pub Role is Json
pub Role is Row

pub check Manager { pub readonly staff: Staff<Text> }

pub Manager is verbs.Caller<Text> {
  checks = ["manager"]
  role = Int(Role.manager)
  fn admit(take by: Staff<Text>, _given: (), edit _tx: verbs.NoDatabase) -> Manager {
    Manager { staff: by }
  }
}

pub fn account_id(staff: Staff<Text>) -> Int {
  staff.id.to_int() else panic("sign_in names a caller by their account's id")
}

// The first migration adds this account, which is a manager.
const admin_id: Str = "1"

data TokenOwner is Row { id: Int, role: Role }

// The admin's token is a setting. Every other is stored, as its hash.
pub fn sign_in(request: http.SignInRequest, admin_token: keys.Key) -> auth.SignIn<Text> {
  proof = auth.verify_key("ADMIN_TOKEN", request.bearer(), admin_token) catch e {
    return auth.key_unavailable(e)
  }

  if proof is not none {
    return auth.by_proof_lookup(proof, _ => :found(copy admin_id, Int(Role.manager)))
  }

  auth.by_hash(request.bearer(), hash => {
    owner = Accounts.whole().find_by_token<TokenOwner>("token_hash", hash) else return :unknown
    :found("{owner.id}", Int(owner.role))
  })
}

// ## Tables

pub type Accounts {}

Accounts is tables.OfMember {
  name = "account"
  member_column = "id"
}

// A technician only reaches customers' accounts, and so can't make themselves a manager.
pub fn managed_accounts(staff: Staff<Text>) -> sql.Writable<Accounts, sql.Everyone> {
  accounts = Accounts.whole().for_staff(staff)
  if staff.role == Int(Role.manager) { accounts } else { accounts.restrict_to("role = 'customer'") }
}

pub type Disks {}

Disks is tables.Shared {
  name = "disk"
  fixed = ["label", "capacity_bytes"]
}

pub Disks is row_ids.Table {
  Key = Int
  fn column() -> row_ids.Column { Disks.whole().ids_in("id") }
}

pub fn disks(_: Staff<Text>) -> sql.Writable<Disks, sql.Everyone> { Disks.rows() }

pub type Jobs {}

Jobs is tables.OfMember {
  name = "job"
  member_column = "customer_id"
}

pub Jobs is row_ids.Table {
  Key = Int
  fn column() -> row_ids.Column { Jobs.whole().ids_in("id") }
}

pub fn jobs(staff: Staff<Text>) -> sql.Writable<Jobs, sql.Everyone> {
  Jobs.whole().for_staff(staff)
}

pub fn own_jobs(customer: SignedIn<Text>) -> sql.Writable<Jobs> { Jobs.writable(customer.owner()) }

// Every customer's, with no caller. package.stet lets only erasure.stet call this.
pub fn jobs_past_retention() -> sql.Writable<Jobs, sql.Everyone> {
  Jobs.whole().shared().where("retain_until <= now()")
}

// Staff see every job, and a customer only their own.
pub fn visible_jobs(user: MaybeStaff<Text>) -> sql.Rows<Jobs> {
  if user.staff is some(staff) { return jobs(staff).read_only() }
  Jobs.readable(user.caller.owner())
}

pub type Copies {}

Copies is tables.Shared {
  name = "job_copy"
  fixed = ["job_id", "disk_id", "bytes"]
}

// Those that haven't been wiped.
pub fn copies(_: Staff<Text>) -> sql.Writable<Copies, sql.Everyone> {
  Copies.rows().where("wipe_id is null")
}

pub type Wipes {}

Wipes is tables.Shared {
  name = "wipe"
  fixed = ["disk_id", "approved_by", "approved_at"]
}

pub fn wipes(_: Staff<Text>) -> sql.Writable<Wipes, sql.Everyone> { Wipes.rows() }

// ## What a customer's requests may learn of the disks

pub fn with_no_copy<W: sql.Ownership>(take wanted: sql.Writable<Jobs, W>) -> sql.Writable<Jobs, W> {
  wanted.where("""
    not exists (select 1 from {Copies.rows()} where job_copy.job_id = job.id and job_copy.wipe_id is null)
    """)
}

pub data Holding is Row {
  id: Int,
  disk_label: Text,
  bytes: Int,
  recorded_at: Moment,
  wiped_at: Moment?,
}

// Every copy that a job has ever had, if the caller may see the job.
pub fn history(user: MaybeStaff<Text>, job_id: Int) -> sql.Rows<Holding> {
  """
    select job_copy.id, disk.label as disk_label, bytes, recorded_at, wipe.closed_at as wiped_at
    from {Copies.rows()}
      join {visible_jobs(user)} on job.id = job_copy.job_id
      join {Disks.rows()} on disk.id = job_copy.disk_id
      left join {Wipes.rows()} on wipe.id = job_copy.wipe_id
    where job.id = {job_id}
    """
}
