// The reasons for which a rule rejects a record. `Offer.fault` works out which one applies.

import json { Json }
import ./quoting { show_name }

// Why a record's values couldn't compete. The text is the name of the field that's at fault.
pub type Fault =
  | invalid(Text)
  | missing(Text)
  | superseded     // The merge has a later version of the record.
  | in_the_future  // The record has a date that's after the policy's as-of time.
  | stale          // The values are past their shelf life, and the rule has fresh ones.

Fault is Json

Fault is Shown {
  fn text(self) -> Text {
    match self {
      :invalid(field) => "{show_name(field)} is invalid"
      :missing(field) => "{show_name(field)} is missing"
      :superseded => "superseded"
      :in_the_future => "in the future"
      :stale => "stale"
    }
  }
}
