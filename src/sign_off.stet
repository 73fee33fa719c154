// Commissions cells, and saves their proposals and the decisions on them. Each change takes the
// cell's lock, as an edit does, so they all take turns.
part of registry

// ## Commissioning

data Commissioning is Row { revision: Int, engineer_id: Text }

data CommissioningRows { cell: Cell? = none, commissioning: Commissioning? = none }

fn CommissioningRows.commission(edit self, seen: BaseCheck, engineer: SignedIn<Text>) {
  claim succeeds == ((old self).cell?.revision == seen.base.revision and seen.hash_matches())
  claim @cell == old @cell

  // Only the first one that succeeds changes anything.
  claim if succeeds and (old self).commissioning is none {
    @commissioning is some(saved)
      and saved.revision == seen.base.revision
      and saved.engineer_id == engineer.id
  } else {
    identical(self, old self)
  }

  latest = @cell?.revision else fail ChangeRefusal.no_such_cell
  seen.refuse_if_stale(latest)
  if @commissioning is none {
    @commissioning = Commissioning { revision: latest, engineer_id: engineer.id }
  }
}

// From now on, the cell takes no direct edit.
pub fn commission(edit tx: Tx, cell_id: Int, base: Base, engineer: SignedIn<Text>) {
  seen = base.look_up(edit tx, engineer, cell_id)
  _ = db_group.update_several(
    edit tx,
    CommissioningRows {},
    (rows, groups) => {
      lock_cell(edit groups, edit rows.cell, cell_id)
      lock_commissioning(edit groups, edit rows.commissioning, cell_id)
    },
    rows => rows.commission(seen, engineer),
  )
}

// ## Proposing

// `number` is also part of the row's key, as a revision's is.
type Proposal is Row {
  number: Int,
  based_on: RevisionNumber,
  author_id: Text,
  note: Text,
  layout: json.AsText<Layout>,
}
  claim not @layout.value.parameters.has_swapped_speeds()

data ProposalRows { cell: Cell? = none, proposal: Proposal? = none }

fn ProposalRows.propose(edit self, number: Int, seen: BaseCheck, change: Edit, floor: Length) {
  claim succeeds
    == ((old self).cell?.revision == seen.base.revision
      and seen.hash_matches()
      and layout.holds(change.layout, floor))
  claim if fails { identical(self, old self) }

  // It leaves the cell at its revision, and replaces no other proposal.
  claim @cell == old @cell
  claim if succeeds { (old self).proposal is none }
  claim if succeeds {
    @proposal is some(saved)
      and saved.number == number
      and saved.based_on == seen.base.revision
      and saved.layout.value == change.layout
      and saved.author_id == change.author.id
      and saved.note == change.note
  }

  latest = @cell?.revision else fail ChangeRefusal.no_such_cell
  seen.refuse_if_stale(latest)
  check_holds(change.layout, floor)

  if @proposal is not none { panic("the same snapshot had no proposal with this number") }
  @proposal = Proposal {
    number,
    based_on: seen.base.revision,
    author_id: change.author.id,
    note: change.note,
    layout: json.AsText(change.layout),
  }
}

// Saves the edit as the cell's next proposal, and returns that proposal's number.
pub fn propose(edit tx: Tx, cell_id: Int, base: Base, change: Edit, floor: Length) -> Int {
  claim if succeeds { ProposalRows.propose(number: result) returned _ }
  claim before ProposalRows.propose(_, _, found, checked, checked_at) {
    identical(checked, change)
      and Base.look_up(base, _, _, cell_id) returned found
      and checked_at == floor
  }

  // If another request takes this number first, the transaction is run again.
  number = row.required(tx.one<Int>("""
    select coalesce(max(number), 0) + 1 from {access.proposals(change.author)} where cell_id = {cell_id}
    """))

  seen = base.look_up(edit tx, change.author, cell_id)
  _ = db_group.update_several(
    edit tx,
    ProposalRows {},
    (rows, groups) => {
      lock_cell(edit groups, edit rows.cell, cell_id)
      lock_proposal(edit groups, edit rows.proposal, cell_id, number)
    },
    rows => rows.propose(number, seen, change, floor),
  )

  number
}

// ## Deciding

// An approval has the revision that it made, and a rejection has a reason.
data Decision is Row { engineer_id: Text, revision: Int? = none, reason: Text? = none }

// `next` is the revision after the one that the proposal is based on. Only an approval loads it.
data DecisionRows {
  cell: Cell? = none,
  proposal: Proposal? = none,
  decision: Decision? = none,
  next: Revision? = none,
}

fn DecisionRows.lock(edit self, edit groups: Groups, cell_id: Int, number: Int) {
  lock_cell(edit groups, edit @cell, cell_id)
  lock_proposal(edit groups, edit @proposal, cell_id, number)
  lock_decision(edit groups, edit @decision, cell_id, number)
}

spec fn DecisionRows.is_open(self) -> Bool {
  @proposal is some(proposal) and @decision is none and @cell?.revision == proposal.based_on
}

fn DecisionRows.open_proposal(self) -> Proposal {
  proposal = @proposal else fail DecisionRefusal.no_such_proposal
  if @decision is not none or @cell?.revision != proposal.based_on { fail DecisionRefusal.not_open }
  proposal
}

fn DecisionRows.reject(edit self, engineer: SignedIn<Text>, reason: Str) {
  claim succeeds == (old self).is_open()
  claim if fails { identical(self, old self) }
  claim identical(self, DecisionRows { ..old self, decision: @decision })
  claim if succeeds {
    @decision is some(saved)
      and saved.engineer_id == engineer.id
      and saved.reason is some(given)
      and given == reason
      and saved.revision is none
  }

  _ = @open_proposal()
  @decision = Decision { engineer_id: engineer.id, reason }
}

pub fn reject(edit tx: Tx, cell_id: Int, number: Int, engineer: SignedIn<Text>, reason: Str) {
  _ = db_group.update_several(
    edit tx,
    DecisionRows {},
    (rows, groups) => rows.lock(edit groups, cell_id, number),
    rows => rows.reject(engineer, reason),
  )
}

// An engineer's request to approve a proposal. `layout_hash` is that of the layout that they
// reviewed.
pub data Approval { approver: SignedIn<Text>, layout_hash: Text }

// The revision that an approval made.
pub data ApprovedRevision { revision: Int, margins: Margins }

fn DecisionRows.approve(
  edit self,
  approval: Approval,
  is_author_disabled: Bool,
  floor: Length,
) -> ApprovedRevision {
  claim if fails { identical(self, old self) }
  claim @proposal == old @proposal

  // It's refused for the first of these that applies, and for nothing else.
  claim if (old self).proposal is some(asked) {
    if not (old self).is_open() {
      fails DecisionRefusal.not_open
    } else if asked.author_id == approval.approver.id {
      fails DecisionRefusal.own_proposal
    } else if layout_hash.of(asked.layout.value) != approval.layout_hash {
      fails DecisionRefusal.hash_mismatch
    } else if is_author_disabled {
      fails DecisionRefusal.author_disabled
    } else if not layout.holds(asked.layout.value, floor) {
      fails ChangeRefusal.falls_short(found) and layout.explains(found, asked.layout.value, floor)
    } else {
      succeeds
    }
  } else {
    fails DecisionRefusal.no_such_proposal
  }

  // The next revision is the whole proposal, and comes with the decision that names it.
  claim if succeeds {
    @proposal is some(asked)
      and @next is some(saved)
      and saved.number == result.revision
      and saved.layout.value == asked.layout.value
      and saved.author_id == asked.author_id
      and saved.note == asked.note
      and saved.floor_mm == floor
      and saved.reverted_to is none
      and @cell?.revision == result.revision
      and @decision is some(decided)
      and decided.engineer_id == approval.approver.id
      and decided.revision == result.revision
      and decided.reason is none
  }

  // The harms: one engineer acting alone, a decision that's overturned, a revision that's replaced
  // unseen, and a gap that's too small at either speed.
  claim if succeeds {
    @next is some(saved)
      and @decision?.engineer_id != saved.author_id
      and (old self).decision is none
      and (old self).cell?.revision == @proposal?.based_on
      and (old self).cell?.revision == saved.number - 1
      and layout.is_clear_at_either_speed(saved.layout.value, floor)
  }

  proposal = @open_proposal()
  proposed = proposal.layout.value
  if proposal.author_id == approval.approver.id { fail DecisionRefusal.own_proposal }
  if layout_hash.of(proposed) != approval.layout_hash { fail DecisionRefusal.hash_mismatch }
  if is_author_disabled { fail DecisionRefusal.author_disabled }
  check_holds(proposed, floor)

  number = proposal.based_on + 1
  @cell = Cell { revision: number }
  @decision = Decision { engineer_id: approval.approver.id, revision: number }
  @next = Revision {
    number,
    author_id: proposal.author_id,
    note: proposal.note,
    floor_mm: floor,
    layout: proposal.layout,
  }

  ApprovedRevision { revision: number, margins: proposed.parameters.margins(floor) }
}

data Origin is Row { author_id: Text, based_on: RevisionNumber }

// Saves the proposal's layout as the cell's next revision, together with the decision.
pub fn approve(
  edit tx: Tx,
  cell_id: Int,
  number: Int,
  approval: Approval,
  floor: Length,
) -> ApprovedRevision {
  // It has no shortcut: it only reports what came of the locked update.
  claim if succeeds {
    db_group.update_several returned _ and DecisionRows.approve returned result
  }

  claim before DecisionRows.approve(_, checked, was_disabled, checked_at) {
    identical(checked, approval) and is_disabled returned was_disabled and checked_at == floor
  }

  origin = tx.one<Origin>("""
    select author_id, based_on from {access.proposals(approval.approver)}
    where cell_id = {cell_id} and number = {number}
    """)
    else fail DecisionRefusal.no_such_proposal
  is_author_disabled = is_disabled(edit tx, origin.author_id)

  (approved, _) = db_group.update_several(
    edit tx,
    DecisionRows {},
    (rows, groups) => {
      // The revision is saved first, since the decision refers to it.
      lock_revision(edit groups, edit rows.next, cell_id, origin.based_on + 1)
      rows.lock(edit groups, cell_id, number)
    },
    rows => rows.approve(approval, is_author_disabled, floor),
  )

  approved
}

// server/members can't say this inside a transaction, so this names its table. The lock keeps an
// approval from being saved after an admin has been told that its author is disabled.
fn is_disabled(edit tx: Tx, engineer_id: Str) -> Bool {
  row.required(tx.one<Bool>(db.unchecked("""
    select disabled from st_member where id = {engineer_id} for share
    """)))
}
