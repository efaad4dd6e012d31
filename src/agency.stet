// The filing agency's HTTP interface, which README.md describes.
import error
import json { Json }
import web
import ./ledger { Page, Verdict }
import ./returns { Feature, Return }

const longest_wait = 15m  // that a Retry-After can ask for
const retry = web.Retry { max_attempts: 3 }

pub type Agency { api: web.Client }

pub fn from_env() -> Agency {
  api = web.from_env(url: "AGENCY_URL", bearer: "AGENCY_TOKEN")
  Agency { api: web.Client { ..api, timeout: 1m, retry } }
}

data Submission is Json { returns: List<Submitted> }
data Submitted { id: Text, features: List<Feature>, document: Text }

pub type Answer =
  | taken
  | turned_away(status: u16)                 // The call filed nothing.
  | in_doubt(problem: Text, wait: Duration)  // No return may be sent until the wait is over.

// The agency files each id once, so this is safe to repeat when its outcome is unknown. But that's
// left to the worker, which knows if some of these returns have had their verdicts since.
pub fn Agency.submit(self, filings: [Return]) -> Answer {
  claim web.Client.send.calls.size <= 1
  claim before web.Client.send(_, _, request) { request.effect is :once }
  claim last web.Client.send returned sent and match result {
    :taken => web.SendResult.require_success returned _
    :turned_away(status) => status is 400 | 413 | 422 and sent.status() == status
    :in_doubt(_, _) => sent.status() is not some(400 | 413 | 422)
  }

  submission = Submission {
    returns: filings.map(one => Submitted {
      id: one.agency_id(),
      features: one.features,
      document: one.document,
    }),
  }

  body = json.encode(submission)

  // With `truncate_body`, an answer whose body breaks off still has its Retry-After.
  request = web.Request { method: "POST", body: :json(body), effect: :once, truncate_body: true }
  sent = @api.send("/returns", request)
  if sent.status() is some(status) and status is 400 | 413 | 422 { return :turned_away(status) }

  wait = if sent is :response(response) { wait_asked_by(response) } else { 0s }
  _ = sent.require_success(request) catch e { return :in_doubt(e.operator_message(), wait) }
  :taken
}

// Only a Retry-After in seconds counts. One that's a date begins with the name of its day.
fn wait_asked_by(response: web.Response) -> Duration {
  if response.status is not 429 | 503 { return 0s }
  some([first, ..]) = response.headers.bytes("retry-after") else return 0s
  if not first.is_digit() { return 0s }
  response.retry_after(response.received_at, limit: longest_wait) else 0s
}

data FeedPage is Json { verdicts: List<FeedVerdict>, next: Size }
data FeedVerdict { id: Text, accepted: Bool, reason: Text? }

// Returns none if there's nothing after this position yet. Unless `may_wait` is set, a busy feed
// gets only quick tries, whatever its Retry-After says.
pub fn Agency.verdicts_after(self, position: Size, may_wait: Bool) -> Page? {
  claim if succeeds and result is some(page) { page.next > position }

  api = web.Client { ..@api, retry: web.Retry { ..retry, respect_retry_after: may_wait } }
  page = api.get_json<FeedPage>("/verdicts?after={position}")
  if page.verdicts.is_empty() and page.next == position { return none }
  if page.next <= position { fail error.other("the agency's feed doesn't move forward") }
  Page {
    verdicts: page.verdicts.map(one => Verdict {
      id: one.id,
      accepted: one.accepted,
      reason: one.reason else "",
    }),
    next: page.next,
  }
}
