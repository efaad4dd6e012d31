// A tax return, as the preparer hands it over.
import json { Json }

pub type Id = Text where not it.is_empty(), "can't be empty"

// Any label, such as "form:1040" or "region:north". Features are compared exactly.
pub type Feature = Text where not it.is_empty(), "can't be empty"

pub data Return {
  id: Id,
  deadline: Moment,
  features: List<Feature>,
  document: Text = "",        // This goes to the agency as it is.
  send_anyway: Bool = false,  // A person has decided that no hold should stop it.
}

pub Return is Json

// Unknown fields are refused, since a misspelled `document` would otherwise file an empty return.
pub fn parse(line: [u8]) -> Return { json.decode_strict<Return>(line) }
