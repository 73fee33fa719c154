// The bodies of the requests that are based on a revision.
//
// Each lists `based_on` and `based_on_hash` itself. A `format.Flat<Base>` would be slower, and
// would be read last, which changes the field that a 400 names.
import json { Json }
import ./base { Base, RevisionNumber }
import ./layout { Layout }
import ./layout_hash { LayoutHash }
import ./stored_text { Note }

// This has room for three full zones.
pub const max_bytes = 4_000_000

// A proposal has this body too.
pub data EditBody {
  based_on: RevisionNumber,
  based_on_hash: LayoutHash?,
  layout: Layout,
  note: Note = "",
}

pub data RevertBody { based_on: RevisionNumber, based_on_hash: LayoutHash?, note: Note = "" }
pub data CommissioningBody { based_on: RevisionNumber, based_on_hash: LayoutHash? }

// All three refuse a null hash, since a client that failed to find one would think that it was
// checked.
pub EditBody is Json { null_is_none = false }
pub RevertBody is Json { null_is_none = false }
pub CommissioningBody is Json { null_is_none = false }

pub fn EditBody.base(self) -> Base { Base { revision: @based_on, hash: @based_on_hash } }
pub fn RevertBody.base(self) -> Base { Base { revision: @based_on, hash: @based_on_hash } }
pub fn CommissioningBody.base(self) -> Base { Base { revision: @based_on, hash: @based_on_hash } }
