// A case, with the parties to it.
import json { Json }
import ./names { Name }
import ./refusals { Refusal }

const max_parties = 500  // The message below repeats this, since a `where` can't fill one in.

pub type Side = plaintiff | defendant | third_party

pub type Parties = Map<Name, Side>
  where 1 <= it.size <= max_parties, "a case has to have 1 to 500 parties"

pub data Case is Json { court: Name, parties: Parties }

pub fn Case.check_has(self, party: Name) {
  if not @parties.has(party) {
    fail Refusal { code: :not_found, message: "that case has no party {party}" }
  }
}
