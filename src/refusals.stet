// A command that's refused changes nothing. It prints just its reason, and exits with 2.
pub data Refusal { reason: Text }

pub fn refuse(take reason: Text) -> never { fail Refusal { reason } }
