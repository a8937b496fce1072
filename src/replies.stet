// The line of JSON that answers each request.
import json { Json }
import ./refusals { Code, Refusal }

pub type Reply = ok | welcome(Welcome) | error(Refusal)
pub Reply is Json { tag = :member("type") }

pub data Welcome { name: Text }
