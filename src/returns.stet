// A tax return, as the preparer hands it over.
import json { Json }

pub type Id = Text where not it.is_empty(), "can't be empty"

// Any label, such as "form:1040" or "region:north". Features are compared exactly.
pub type Feature = Text where not it.is_empty(), "can't be empty"

// A return keeps its id when it's filed again after a rejection, and its attempts are numbered.
pub type Attempt = Int where it >= 1

pub data Return {
  id: Id,
  attempt: Attempt = 1,
  deadline: Moment,
  features: List<Feature>,
  document: Text = "",        // This goes to the agency as it is.
  send_anyway: Bool = false,  // A person has decided that no hold should stop it.
}

pub Return is Json

// The agency takes each id once, so every attempt needs one of its own there.
pub fn Return.agency_id(self) -> Text {
  claim result == @name_at_agency()

  if @attempt == 1 { @id } else { "{@id}~{@attempt}" }
}

pub spec fn Return.name_at_agency(self) -> Str {
  opaque
  if @attempt == 1 { @id } else { "{@id}~{@attempt}" }
}

// The agency never takes a new attempt for a repeat of an earlier one.
claim every earlier: Return, later: Return {
  if earlier.id == later.id and earlier.attempt < later.attempt {
    earlier.name_at_agency() != later.name_at_agency()
  }
}

// An inbox line. It differs from a Return in needing its document, since the journal's format fixes
// that default.
data Line is Json {
  id: Id,
  attempt: Attempt = 1,
  deadline: Moment,
  features: List<Feature>,
  document: Text,
  send_anyway: Bool = false,
}

// Unknown fields are refused, since a misspelled `attempt` or `send_anyway` would go unnoticed.
pub fn parse(line: [u8]) -> Return {
  Line { id, attempt, deadline, features, document, send_anyway } = json.decode_strict<Line>(line)
  Return { id, attempt, deadline, features, document, send_anyway }
}
