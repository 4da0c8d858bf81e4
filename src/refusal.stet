// Why something that the grower wrote can't be accepted, in words for her.
pub data Refusal { reason: Text }

pub fn Refusal.new(take reason: Text) -> Refusal { Refusal { reason } }
