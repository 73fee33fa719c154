// Who is calling, and which rows they may reach. A statement takes each table from one of these
// functions.
import error
import sql
import server/api_keys_sql
import server/auth
import server/db
import server/http { SignedIn }
import server/members_sql
import server/tables
import ./database { accounts }

// Engineers have the role 0, and admins have this one or higher.
pub const admin_role = 1

// A controller's key only works on a route whose `caller_kinds` has "device". So on every other
// route, whoever is signed in is an engineer.
pub fn sign_in(request: http.SignInRequest) -> auth.SignIn<Text> {
  engineer = members_sql.identify_caller(request, accounts)
  if engineer is not :unknown { return engineer }
  api_keys_sql.by_api_key(request.bearer(), members_sql.account_of)
}

pub type Cells {}
Cells is tables.Shared { name = "cell" }

pub type Revisions {}
Revisions is tables.Shared { name = "revision" }

pub type Commissionings {}
Commissionings is tables.Shared { name = "commissioning" }

pub type Proposals {}
Proposals is tables.Shared { name = "proposal" }

pub type Decisions {}
Decisions is tables.Shared { name = "decision" }

pub type Site {}
Site is tables.Shared { name = "site" }

// Its one row has the floor, which binds every caller.
pub fn site() -> sql.Rows<Site> { Site.rows().read_only() }

// A registry serves one site, whose engineers all work on every cell.
pub fn cells(_engineer: SignedIn<Text>) -> sql.Rows<Cells> { Cells.rows().read_only() }
pub fn revisions(_engineer: SignedIn<Text>) -> sql.Rows<Revisions> { Revisions.rows().read_only() }
pub fn proposals(_engineer: SignedIn<Text>) -> sql.Rows<Proposals> { Proposals.rows().read_only() }
pub fn decisions(_engineer: SignedIn<Text>) -> sql.Rows<Decisions> { Decisions.rows().read_only() }

pub fn commissionings(_engineer: SignedIn<Text>) -> sql.Rows<Commissionings> {
  Commissionings.rows().read_only()
}

pub fn engineer_names(_engineer: SignedIn<Text>) -> sql.Rows<members_sql.MemberName> {
  members_sql.member_names()
}

pub fn check_cell_exists(edit tx: db.Tx, engineer: SignedIn<Text>, id: Int) {
  _ = error.found(tx.one<Int>("select id from {cells(engineer)} where id = {id}"))
}

// A controller reaches only the cell that its key was issued for.
pub fn rows_of_controller(controller: SignedIn<Text>) -> (sql.Rows<Cells>, sql.Rows<Revisions>) {
  id = api_keys_sql.device_of(controller).to_int() else panic("a key's device is a cell's id")
  (
    Cells.rows().where("id = {id}").read_only(),
    Revisions.rows().where("cell_id = {id}").read_only(),
  )
}

// package.stet lets only registry.stet call this.
pub fn writable_cells(_engineer: SignedIn<Text>) -> sql.Writable<Cells, sql.Everyone> {
  Cells.rows()
}

// package.stet lets only site_floor.stet call this.
pub fn writable_site() -> sql.Writable<Site, sql.Everyone> { Site.rows() }
