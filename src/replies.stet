// The line of JSON that answers each request.
import json { Json }
import ./refusals { Code, Refusal }

pub type Reply = ok | error(Refusal)
pub Reply is Json { tag = :member("type") }
