// Spells out inbox lines and journals. This uses none of the program's own types, so that a change
// to one of their formats fails a test.
import crc
import json { Json }
import server/scenarios { write_file }

// A return as JSON. A field that's none is left out.
pub data Filing is Json {
  id: Text,
  attempt: Int? = none,
  deadline: Text,
  features: List<Text>,
  document: Text = "",
  send_anyway: Bool? = none,
}

pub fn Filing.line(self) -> Text { "{json.encode(self)}\n" }

// `features` are separated by spaces.
pub fn line(
  id: Str,
  features: Str = "good",
  deadline: Str = "2027-04-15T00:00:00Z",
  attempt: Int? = none,
  send_anyway: Bool? = none,
) -> Text {
  Filing {
    id,
    attempt,
    deadline,
    features: features.words().map(word => copy word),
    send_anyway,
  }.line()
}

// A return as the journal has it, due on April 15. Its document has quotes, which JSON escapes.
pub fn saved(id: Str, year: Int, features: Str = "form:1040", send_anyway: Bool = false) -> Filing {
  Filing {
    id,
    deadline: "{year}-04-15T23:59:59.000Z",
    features: features.words().map(word => copy word),
    document: "<r id=\"{id}\"/>",
    send_anyway,
  }
}

// As `refile` writes it.
pub fn Filing.second_attempt(self) -> Filing { Filing { ..self, attempt: 2, send_anyway: none } }

// The events below are spelled as the release that added each one saved it.
pub fn write_journal(events: [Text]) {
  var contents = ""
  for index, event in events {
    body = "{index + 1} {event}"
    contents += "{Int(crc.crc32(0, body)).hex(8)} {body}\n"
  }

  write_file("work/journal", contents)
}

const long_ago = `"2019-04-01T09:00:00.000Z"`

pub fn received(filings: List<Filing>) -> Text { `{"received":` + json.encode(filings) + "}" }

pub fn dispatched(ids: List<Text>) -> Text {
  `{"dispatched":[{"trials":[],"regular":` + json.encode(ids) + "},{long_ago}]}"
}

// A batch that has just this trial, for the first hold.
pub fn dispatched_trial(id: Str) -> Text {
  `{"dispatched":[{"trials":[{"id":"` + id + `","hold":0}],"regular":[]},` + "{long_ago}]}"
}

pub fn confirmed_all(ids: List<Text>) -> Text { `{"confirmed":` + json.encode(ids) + "}" }

data Verdict is Json { id: Text, accepted: Bool, reason: Text }

// An empty reason is an acceptance.
pub fn heard(reasons: [(Text, Text)]) -> Text {
  verdicts = reasons.map(((id, reason)) => Verdict { id, accepted: reason.is_empty(), reason })
  `{"heard":[{"verdicts":` + json.encode(verdicts) + `,"next":` + "{reasons.size}},{long_ago}]}"
}

// These returns arrive, go in one batch, and all get the same verdict.
pub fn judged(filings: List<Filing>, reason: Str = "") -> List<Text> {
  ids = filings.map(one => copy one.id)
  [
    received(filings),
    dispatched(ids),
    confirmed_all(ids),
    heard(ids.map(id => (copy id, copy reason))),
  ]
}

pub data Tally { rejected: Int = 0, accepted: Int = 0 }
pub data Counts { matching: Tally, others: Tally }

pub data Grounds is Json {
  pattern: List<Text> = ["form:X"],
  counts: Counts,
  reason: Text = "E42 bad schema",
  typical: List<Text> = ["form:1040", "form:X"],
  passes_needed: Int = 3,
  is_common_cause: Bool? = none,
}

// All of the matching returns were rejected.
pub fn counts(matching: Int, others_accepted: Int, others_rejected: Int = 0) -> Counts {
  Counts {
    matching: Tally { rejected: matching },
    others: Tally { rejected: others_rejected, accepted: others_accepted },
  }
}

pub fn hold_started(grounds: Grounds) -> Text {
  `{"hold_started":[` + json.encode(grounds) + ",{long_ago}]}"
}
