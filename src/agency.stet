// The filing agency's HTTP interface, which README.md describes.
import error
import json { Json }
import web
import ./ledger { Page }
import ./returns { Feature, Return }

pub type Agency { api: web.Client }

pub fn from_env() -> Agency {
  api = web.from_env(url: "AGENCY_URL", bearer: "AGENCY_TOKEN")
  Agency { api: web.Client { ..api, timeout: 1m, retry: web.Retry { max_attempts: 3 } } }
}

data Submission is Json { returns: List<Submitted> }
data Submitted { id: Text, features: List<Feature>, document: Text }

// The agency files each id once, so this is safe to repeat when its outcome is unknown. But that's
// left to the worker, which knows if some of these returns have had their verdicts since.
pub fn Agency.submit(self, filings: [Return]) {
  claim web.Client.request.calls.size <= 1
  claim before web.Client.request(_, _, request) { request.effect is :once }

  submission = Submission {
    returns: filings.map(one => Submitted {
      id: one.id,
      features: one.features,
      document: one.document,
    }),
  }

  body = json.encode(submission)
  _ = @api.request("/returns", web.Request { method: "POST", body: :json(body), effect: :once })
}

// Returns none if there's nothing after this position yet.
pub fn Agency.verdicts_after(self, position: Size) -> Page? {
  claim if succeeds and result is some(page) { page.next > position }

  page = @api.get_json<Page>("/verdicts?after={position}")
  if page.verdicts.is_empty() and page.next == position { return none }
  if page.next <= position { fail error.other("the agency's feed doesn't move forward") }
  page
}
