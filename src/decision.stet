// What the desk has decided about a batch, and the status that it shows as.
import json { Json }
import ./account { seven_days }

// Who made a decision, and when.
pub data Signature { operator: Text, time: Moment }

pub type Explanation = Text where 1 <= it.char_count() <= 200

// Batches from before decisions were recorded were all released by hand.
pub type Decision =
  | undecided
  | released(Signature)
  | withdrawn(Signature, Explanation)
  | released_by_hand

pub type Status = held | expired | released | withdrawn
pub Status is Json

pub fn Decision.status(self, screened_at: Moment, now: Moment) -> Status {
  match self {
    :undecided => if now - screened_at < seven_days { :held } else { :expired }
    :released(_) | :released_by_hand => :released
    :withdrawn(_, _) => :withdrawn
  }
}

pub fn Decision.signature(self) -> Signature? {
  match self {
    :released(signature) | :withdrawn(signature, _) => signature
    :undecided | :released_by_hand => none
  }
}
