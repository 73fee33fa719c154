// The routes by which one engineer proposes a change to a cell, and another decides on it.
import error
import format
import json { Json }
import sql { Row }
import server/account { Password }
import server/db { Page, Tx }
import server/http { Created, Request, Response, SignedIn }
import server/idempotency_sql
import server/members
import server/members_sql
import server/owned
import server/row
import server/row_ids
import server/verbs { Verbs }
import ./access
import ./bodies { EditBody }
import ./changes { Changes }
import ./database { accounts }
import ./edits { Edit }
import ./layout { Layout, Margins, Shortfalls }
import ./layout_hash
import ./refusals { ChangeRefusal, DecisionRefusal }
import ./registry { Approval }
import ./saving
import ./site_floor
import ./stored_layouts
import ./stored_text { StoredText }

pub fn add_routes(edit router: http.Router<Text>) {
  router.with(http.Options { max_body: bodies.max_bytes }, group => {
    group.change("POST /cells/:id/proposals", add_proposal)
  })

  router.query("GET /cells/:id/proposals", list_proposals)
  router.query("GET /cells/:id/proposals/:number", show_proposal)
  router.change("POST /cells/:id/proposals/:number/reject", reject_proposal)
  router.with(members.slow, group => {
    group.write("POST /cells/:id/proposals/:number/approve", approve_proposal)
  })
}

// ## Proposing

data Proposed is Json { proposal: Int, layout_hash: Text, margins: Margins }

// A proposal is never deleted, so a repeat may always show its hash.
Proposed is row_ids.Searchable { skip layout_hash }

fn add_proposal(
  engineer: SignedIn<Text>,
  edit tx: Tx,
  id: Int,
  body: EditBody,
) -> Created<Proposed> {
  claim before registry.propose(_, cell_id, base, change, _) {
    cell_id == id
      and base.revision == body.based_on
      and base.hash == body.based_on_hash
      and change.layout == body.layout
      and change.note == body.note
  }

  claim if succeeds {
    registry.propose returned result.value.proposal
      and layout_hash.of(body.layout) returned result.value.layout_hash
  }

  change = Edit(engineer, body.layout, body.note)
  floor = site_floor.mm(edit tx)
  number = registry.propose(edit tx, id, body.base(), change, floor) catch ChangeRefusal(refusal) {
    fail refusals.of_change(refusal)
  }

  Created(Proposed {
    proposal: number,
    layout_hash: layout_hash.of(body.layout),
    margins: body.layout.parameters.margins(floor),
  })
}

// ## Reading

type Status = open | approved | rejected | superseded
Status is Row

data Entry is Json, Row {
  proposal: Int,
  author_id: Text,
  author: Text,
  made_at: Moment,
  note: Text,
  based_on: Int,
  status: Status,
  decided_by: Text?,
  decided_at: Moment?,
  revision: Int?,
  reason: Text?,
}

// No status is stored, so a new revision supersedes the proposals before it without touching them.
fn entries(engineer: SignedIn<Text>, cell_id: Int) -> sql.Rows<Entry> {
  """
    select proposal.number as proposal, author_id, author.name as author, proposal.made_at, note, based_on,
      case
        when decision.revision is not null then 'approved'
        when decision.reason is not null then 'rejected'
        when based_on = cell.revision then 'open'
        else 'superseded'
      end as status,
      decider.name as decided_by, decision.made_at as decided_at, decision.revision, decision.reason
    from {access.proposals(engineer)}
      join {access.cells(engineer)} on cell.id = proposal.cell_id
      join {access.engineer_names(engineer)} author on author.id = author_id
      left join {access.decisions(engineer)}
        on decision.cell_id = proposal.cell_id and decision.proposal = proposal.number
      left join {access.engineer_names(engineer)} decider on decider.id = decision.engineer_id
    where proposal.cell_id = {cell_id}
    """
}

data Filter is http.Query { status: Status? }

// The newest comes first.
fn list_proposals(
  engineer: SignedIn<Text>,
  edit tx: Tx,
  id: Int,
  filter: Filter,
  paging: owned.Wanted<100>,
) -> Page<Entry> {
  access.check_cell_exists(edit tx, engineer, id)
  var rows = entries(engineer, id)
  if filter.status is some(status) { rows = rows.where("status = {status}") }
  tx.page<Entry>(rows, "proposal desc", paging.page())
}

// The margins and `shortfalls` go by today's floor. `changes` and `margins_before` are left out if
// the revision that it's based on can't be read, since a proposal may be the only way to mend that.
data ProposalView is Json {
  entry: format.Flat<Entry>,
  layout: Layout,
  layout_hash: Text,
  changes: Changes?,
  margins: Margins,
  margins_before: Margins?,
  shortfalls: Shortfalls,
}

fn show_proposal(engineer: SignedIn<Text>, edit tx: Tx, id: Int, number: Int) -> ProposalView {
  entry = error.found(
    tx.one<Entry>("select * from {entries(engineer, id)} entry where proposal = {number}")
  )
  proposed = row.required(tx.one<json.AsText<Layout>>("""
    select layout from {access.proposals(engineer)} where cell_id = {id} and number = {number}
    """))
  stored = row.required(stored_layouts.of_revision(edit tx, engineer, id, entry.based_on))
  before: Layout? = match take stored {
    :readable(previous) => previous
    :unreadable => none
  }

  (layout, floor) = (proposed.value, site_floor.mm(edit tx))
  ProposalView {
    entry: format.Flat(entry),
    layout,
    layout_hash: layout_hash.of(layout),
    changes: before.map(previous => changes.between(previous, layout)),
    margins: layout.parameters.margins(floor),
    margins_before: before.map(previous => previous.parameters.margins(floor)),
    shortfalls: layout.shortfalls(floor),
  }
}

// ## Deciding

type Reason = StoredText where 1 <= it.char_count() <= 2000, "must have 1 to 2000 characters"

data RejectionBody is Json { reason: Reason }

fn reject_proposal(
  engineer: SignedIn<Text>,
  edit tx: Tx,
  id: Int,
  number: Int,
  body: RejectionBody,
) {
  registry.reject(edit tx, id, number, engineer, body.reason) catch DecisionRefusal(refusal) {
    fail refusals.of_decision(refusal)
  }
}

data ApprovalBody is Json { password: Password, layout_hash: Text }

// The password keeps someone else's stolen or unattended session from being the second engineer.
fn approve_proposal(
  engineer: SignedIn<Text>,
  request: Request,
  id: Int,
  number: Int,
  body: ApprovalBody,
) -> Response {
  // The approver is the caller, who has given their password.
  claim before registry.approve(_, cell_id, proposal, approval, _) {
    cell_id == id
      and proposal == number
      and approval.layout_hash == body.layout_hash
      and approval.approver.id == engineer.id
      and any members.confirm_caller<members_sql.Accounts>(_, confirmed, _, _, _) returned _ {
        confirmed.id == engineer.id
      }
  }

  members.confirm_caller(request, engineer, body.password, accounts)
  approval = Approval { approver: engineer, layout_hash: body.layout_hash }
  idempotency_sql.write(request, engineer, tx => {
    http.json(201, json.encode(saving.save_approval(edit tx, id, number, approval)))
  })
}
