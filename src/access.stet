// Who is calling, and which rows they may reach. A statement takes each table from one of these
// functions, and the library adds the owner's condition, so a handler can't forget it.
//
// Admitting a caller also takes the lock in turns.stet, which is what makes every write safe.

import error
import json { Json }
import keys
import sql { Row }
import server/auth
import server/db { Tx }
import server/http
import server/row_ids
import server/tables
import server/verbs
import ./turns { Turn }

// ## Signing in

// In order of rank, since the library knows a role by its number.
pub type Role = customer | technician | manager
pub Role is Json
pub Role is Row

// The first migration adds this account, which is a manager.
pub const admin_id = 1

// The admin's token is a setting. Every other is stored, as its hash.
pub type Login { account_id: Int, token_hash: [u8; 32]? }

data TokenOwner is Row { id: Int, role: Role }

pub fn sign_in(request: http.SignInRequest, admin_token: keys.Key) -> auth.SignIn<Login> {
  proof = auth.verify_key("ADMIN_TOKEN", request.bearer(), admin_token) catch e {
    return auth.key_unavailable(e)
  }

  if proof is not none {
    admin = Login { account_id: admin_id, token_hash: none }
    return auth.by_proof_lookup_with_id(proof, _ => :found(admin, Int(Role.manager)), caller_name)
  }

  auth.by_hash_with_id(request.bearer(), find_login, caller_name)
}

fn find_login(take hash: [u8; 32]) -> auth.LookupResult<Login> {
  owner = Accounts.whole().find_by_token<TokenOwner>("token_hash", hash) else return :unknown
  :found(Login { account_id: owner.id, token_hash: hash }, Int(owner.role))
}

fn caller_name(login: Login) -> Text { "{login.account_id}" }

// ## Callers
// A handler's first parameter says who may call it. Only these reach the tables, and each has taken
// its turn, and had its token checked again.

// A request signs in before its body has arrived, and its token may be replaced in between, or
// while it waits for its turn.
fn take_turn_and_check_token(caller: http.SignedIn<Login>, edit tx: Tx) {
  _ = turns.take_turn(edit tx)
  hash = caller.id.token_hash else return
  account = Accounts.readable(caller.owner())
  if tx.one<Int>("select id from {account} where token_hash = {hash}") is none {
    fail error.new(401, "That token has been replaced.", code: "token_replaced")
  }
}

// A technician or a manager.
pub check Staff { by: http.Staff<Login> }

pub Staff is verbs.Caller<Login> {
  checks = ["token"]
  fn admit(take by: http.Staff<Login>, _given: (), edit tx: Tx) -> Staff {
    take_turn_and_check_token(http.caller_of_staff(by), edit tx)
    Staff { by }
  }
}

pub check Manager { pub readonly staff: Staff }

pub Manager is verbs.Caller<Login> {
  checks = ["token", "manager"]
  role = Int(Role.manager)
  fn admit(take by: http.Staff<Login>, _given: (), edit tx: Tx) -> Manager {
    take_turn_and_check_token(http.caller_of_staff(by), edit tx)
    Manager { staff: Staff { by } }
  }
}

// A customer, or one of the staff.
pub check User { caller: http.SignedIn<Login>, pub readonly staff: Staff? }

pub User is verbs.Caller<Login> {
  checks = ["token"]
  fn admit(take by: http.MaybeStaff<Login>, _given: (), edit tx: Tx) -> User {
    take_turn_and_check_token(by.caller, edit tx)
    User { caller: by.caller, staff: by.staff.map(staff => Staff { by: staff }) }
  }
}

// Anyone but a technician.
pub check CustomerOrManager { pub readonly user: User }

pub CustomerOrManager is verbs.Caller<Login> {
  checks = ["token", "not a technician"]
  fn admit(take by: http.MaybeStaff<Login>, given: (), edit tx: Tx) -> CustomerOrManager {
    user = User.admit(by, given, edit tx)
    if user.staff is some(staff) and not staff.is_manager() { fail error.forbidden() }
    CustomerOrManager { user }
  }
}

pub fn User.account_id(self) -> Int { @caller.id.account_id }

fn Staff.is_manager(self) -> Bool { @by.role == Int(Role.manager) }

pub fn account_id(staff: Staff) -> Int { staff.by.id.account_id }

// ## Tables

pub type Accounts {}

Accounts is tables.OfMember {
  name = "account"
  member_column = "id"
}

// A technician only reaches customers' accounts, and so can't make themselves a manager.
pub fn managed_accounts(staff: Staff) -> sql.Writable<Accounts, sql.Everyone> {
  accounts = Accounts.whole().for_staff(staff.by)
  if staff.is_manager() { accounts } else { accounts.restrict_to("role = 'customer'") }
}

pub type Disks {}

Disks is tables.Shared {
  name = "disk"
  fixed = ["label", "capacity_bytes"]
}

pub Disks is row_ids.Table {
  Key = Int
  fn column() -> row_ids.Column { Disks.whole().ids_in("id") }
}

pub fn disks(_: Staff) -> sql.Writable<Disks, sql.Everyone> { Disks.rows() }

pub type Jobs {}

Jobs is tables.OfMember {
  name = "job"
  member_column = "customer_id"
  may_cross = ["erasure_started_by"]
}

pub Jobs is row_ids.Table {
  Key = Int
  fn column() -> row_ids.Column { Jobs.whole().ids_in("id") }
}

pub fn jobs(staff: Staff) -> sql.Writable<Jobs, sql.Everyone> {
  tables.any_owner_references<Jobs>()  // A job may name the manager who started its erasure.
  Jobs.whole().for_staff(staff.by)
}

pub fn own_jobs(user: User) -> sql.Writable<Jobs> { Jobs.writable(user.caller.owner()) }

// Every customer's, with no caller. package.stet lets only erasure.stet call this.
pub fn jobs_past_retention(_: Turn) -> sql.Writable<Jobs, sql.Everyone> {
  Jobs.whole().shared().where("retain_until <= now()")
}

// Staff see every job, and a customer only their own.
pub fn visible_jobs(user: User) -> sql.Rows<Jobs> {
  if user.staff is some(staff) { return jobs(staff).read_only() }
  Jobs.readable(user.caller.owner())
}

pub type Copies {}

Copies is tables.Shared {
  name = "job_copy"
  fixed = ["job_id", "disk_id", "bytes"]
}

// Those that haven't been wiped.
pub fn copies(_: Staff) -> sql.Writable<Copies, sql.Everyone> {
  Copies.rows().where("wipe_id is null")
}

pub type Wipes {}

Wipes is tables.Shared {
  name = "wipe"
  fixed = ["disk_id", "approved_by", "approved_at"]
}

pub fn wipes(_: Staff) -> sql.Writable<Wipes, sql.Everyone> { Wipes.rows() }

// ## What a customer's requests may learn of the disks

pub fn with_no_copy<W: sql.Ownership>(take wanted: sql.Writable<Jobs, W>) -> sql.Writable<Jobs, W> {
  wanted.where("""
    not exists (select 1 from {Copies.rows()} where job_copy.job_id = job.id and job_copy.wipe_id is null)
    """)
}

pub data Holding is Row {
  id: Int,
  disk_label: Text,
  bytes: Int,
  recorded_at: Moment,
  wiped_at: Moment?,
}

// Every copy that a job has ever had, if the caller may see the job.
pub fn history(user: User, job_id: Int) -> sql.Rows<Holding> {
  """
    select job_copy.id, disk.label as disk_label, bytes, recorded_at, wipe.closed_at as wiped_at
    from {Copies.rows()}
      join {visible_jobs(user)} on job.id = job_copy.job_id
      join {Disks.rows()} on disk.id = job_copy.disk_id
      left join {Wipes.rows()} on wipe.id = job_copy.wipe_id
    where job.id = {job_id}
    """
}
