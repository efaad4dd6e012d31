// The filing agency's HTTP interface, which README.md describes.
import error
import json { Json }
import web
import ./ledger { Page }
import ./returns { Feature, Return }

pub type Agency { api: web.Client }

pub fn from_env() -> Agency {
  api = web.from_env(url: "AGENCY_URL", bearer: "AGENCY_TOKEN")
  Agency { api: web.Client { ..api, timeout: 1m, retry: web.Retry { max_attempts: 3 } } }
}

data Submission is Json { returns: List<Submitted> }
data Submitted { id: Text, features: List<Feature>, document: Text }

// The agency files each id once, so this is safe to repeat when its outcome is unknown.
pub fn Agency.submit(self, filings: [Return]) {
  submission = Submission {
    returns: filings.map(one => Submitted {
      id: one.id,
      features: one.features,
      document: one.document,
    }),
  }

  body = json.encode(submission)
  _ = @api.request("/returns", web.Request {
    method: "POST",
    body: :json(body),
    effect: :repeatable,
  })
}

// Returns none if there's nothing after this position yet.
pub fn Agency.verdicts_after(self, position: Size) -> Page? {
  claim if succeeds and result is some(page) { page.next > position }

  page = @api.get_json<Page>("/verdicts?after={position}")
  if page.verdicts.is_empty() and page.next == position { return none }
  if page.next <= position { fail error.other("the agency's feed doesn't move forward") }
  page
}
