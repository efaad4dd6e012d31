// The filing agency's HTTP interface, which README.md describes.
import error
import json { Json }
import web
import ./ledger { Page }
import ./returns { Feature, Return }

pub type Agency { api: web.Client }

pub fn from_env() -> Agency {
  api = web.from_env(url: "AGENCY_URL", bearer: "AGENCY_TOKEN")
  Agency { api: web.Client { ..api, timeout: 1m, retry: web.Retry { max_attempts: 3 } } }
}

data Submission is Json { returns: List<Submitted> }
data Submitted { id: Text, features: List<Feature>, document: Text }

// A batch that's turned away filed nothing. After any other failure, it may have been filed.
pub type Answer = taken | turned_away(status: u16)

// The agency files each id once, so this is safe to repeat when its outcome is unknown. But that's
// left to the worker, which knows if some of these returns have had their verdicts since.
pub fn Agency.submit(self, filings: [Return]) -> Answer {
  claim web.Client.send.calls.size <= 1
  claim before web.Client.send(_, _, request) { request.effect is :once }
  claim if succeeds and result is :turned_away(status) {
    status is 400 | 413 | 422 and last web.Client.send returned sent and sent.status() == status
  }

  submission = Submission {
    returns: filings.map(one => Submitted {
      id: one.id,
      features: one.features,
      document: one.document,
    }),
  }

  body = json.encode(submission)
  request = web.Request { method: "POST", body: :json(body), effect: :once }
  sent = @api.send("/returns", request)
  if sent.status() is some(status) and status is 400 | 413 | 422 { return :turned_away(status) }
  _ = sent.require_success(request)
  :taken
}

// Returns none if there's nothing after this position yet.
pub fn Agency.verdicts_after(self, position: Size) -> Page? {
  claim if succeeds and result is some(page) { page.next > position }

  page = @api.get_json<Page>("/verdicts?after={position}")
  if page.verdicts.is_empty() and page.next == position { return none }
  if page.next <= position { fail error.other("the agency's feed doesn't move forward") }
  page
}
