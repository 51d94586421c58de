// A change that the office won't make, with a sentence that tells staff why.
pub data Refusal { reason: Text }

pub fn Refusal.new(reason: Str) -> Refusal { Refusal { reason } }
