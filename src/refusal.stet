// A command that can't be carried out fails with this, and changes nothing. The player is shown the
// reason.
pub data Refusal { reason: Text }

pub fn refuse(reason: Str) -> Refusal { Refusal { reason } }
