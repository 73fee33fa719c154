// The revision that a request is based on, and the check that it's still the cell's latest.
import server/db { Tx }
import server/http { SignedIn }
import ./layout_hash { LayoutHash }
import ./refusals { ChangeRefusal }
import ./stored_layouts

// There's always room for the next one.
pub type RevisionNumber = Int where 0 <= it < Int.max_value()

// The revision that an engineer saw. A restore can give a used number to another layout, so they
// may also name its hash.
pub data Base { revision: RevisionNumber, hash: LayoutHash? }

// A cell is at revision 0 until its first is saved.
pub const of_new_cell = Base { revision: 0, hash: none }

// What was found out about the hash of a cell's latest revision.
type LatestHash = not_asked_for | no_such_cell | unreadable | found(Text)

// A base that's ready to be checked under the cell's lock, where no query can run. Only `look_up`
// makes one.
pub type BaseCheck { pub readonly base: Base, latest_hash: LatestHash }

// The transaction is serializable, so this reads the revision that it then finds under the lock.
pub fn Base.look_up(self, edit tx: Tx, engineer: SignedIn<Text>, cell_id: Int) -> BaseCheck {
  claim if succeeds { result.base == self }

  // A request without a hash doesn't pay for reading a layout.
  if @hash is none { return BaseCheck { base: self, latest_hash: :not_asked_for } }

  latest_hash: LatestHash = match stored_layouts.of_latest(edit tx, engineer, cell_id) {
    none => :no_such_cell
    some(:unreadable) => :unreadable
    some(:readable(layout)) => :found(layout_hash.of(layout))
  }

  BaseCheck { base: self, latest_hash }
}

pub spec fn BaseCheck.hash_matches(self) -> Bool {
  if @base.hash is some(seen) { @latest_hash is :found(hash) and hash == seen } else { true }
}

// Refuses a request that isn't based on the cell's `latest` revision. A wrong hash comes first,
// since its sender mustn't be told just to use another number.
pub fn BaseCheck.refuse_if_stale(self, latest: Int) {
  claim succeeds == (@base.revision == latest and @hash_matches())
  claim (fails ChangeRefusal.stale_hash) == not @hash_matches()

  if @base.hash is some(seen) and @latest_hash != :found(seen) { fail ChangeRefusal.stale_hash }
  if latest != @base.revision { fail ChangeRefusal.stale(latest) }
}
