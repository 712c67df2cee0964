// What the board shows for a topic.
import ./amounts { Amount }

pub type Reading = rate(amount: Amount) | withdrawn(reason: Reason)

pub type Reason =
  | quiet  // A figure that it's built on is too old, or hasn't arrived.
  | division_by_zero
  | out_of_range  // The result is too large for an Amount.
  | suspect       // It fails its limit, or a topic that it's built on does.
  | undefined     // The office has dropped the topic.
  | not_watched   // So it isn't calculated. No counter sees this.
