// Who is calling, and which rows they may reach. A statement takes each table from one of these
// functions, and the library adds the owner's condition, so a handler can't forget it.

import json { Json }
import keys
import sql { Row }
import server/auth
import server/http { MaybeStaff, SignedIn, Staff }
import server/row_ids
import server/tables

// ## Callers
// A handler's first parameter says who may call it. Technicians and managers are both Staff.

// In order of rank, since the library knows a role by its number.
pub type Role = customer | technician | manager
pub Role is Json
pub Role is Row

// The first migration adds this account, which is a manager.
const admin_id: Str = "1"

data TokenOwner is Row { id: Int, role: Role }

// The admin's token is a setting. Every other is stored, as its hash.
pub fn sign_in(request: http.SignInRequest, admin_token: keys.Key) -> auth.SignIn<Text> {
  proof = auth.verify_key("ADMIN_TOKEN", request.bearer(), admin_token) catch e {
    return auth.key_unavailable(e)
  }

  if proof is not none {
    return auth.by_proof_lookup(proof, _ => :found(copy admin_id, Int(Role.manager)))
  }

  auth.by_hash(request.bearer(), hash => {
    owner = Accounts.whole().find_by_token<TokenOwner>("token_hash", hash) else return :unknown
    :found("{owner.id}", Int(owner.role))
  })
}

// ## Tables

pub type Accounts {}

Accounts is tables.OfMember {
  name = "account"
  member_column = "id"
}

// A technician only reaches customers' accounts, and so can't make themselves a manager.
pub fn managed_accounts(staff: Staff<Text>) -> sql.Writable<Accounts, sql.Everyone> {
  accounts = Accounts.whole().for_staff(staff)
  if staff.role == Int(Role.manager) { accounts } else { accounts.restrict_to("role = 'customer'") }
}

pub type Disks {}

Disks is tables.Shared {
  name = "disk"
  fixed = ["label", "capacity_bytes"]
}

pub Disks is row_ids.Table {
  Key = Int
  fn column() -> row_ids.Column { Disks.whole().ids_in("id") }
}

pub fn disks(_: Staff<Text>) -> sql.Writable<Disks, sql.Everyone> { Disks.rows() }
