// The agency that the scenes talk to. A scene reaches its fields through `Peers`.
import json { Json }
import server/scenarios { FakeResponse, PeerRequest, Peers }
import ../ledger { Page, Verdict }

// It rejects the returns that have all the `faulty` features, and takes `delay` over a verdict.
pub shared type FakeAgency {
  pub faulty: Text = "",  // separated by spaces, or empty if there's no fault
  pub spared: Int = 0,    // how many returns it files before that fault begins
  pub delay: Duration = 10s,
  pub filed: List<Text> = [],  // each id once, in order of arrival
  pub feed: List<(Moment, Verdict)> = [],
  pub repeats: Int = 0,
  pub stuck_page: Page? = none,  // given in place of the feed
  pub polls: Int = 0,
  pub reply_delay: Duration = 0s,  // after it has filed a batch
  pub refusals: Int = 0,           // how many more batches to turn away
  pub page_size: Size = 7,
  pub page_delay: Duration = 0s,
  pub busy_polls: Int = 0,  // how many more polls find a new verdict on someone else's return
  pub unwanted: Map<Text, Int> = Map(),  // the status that it answers to any batch with this id
  pub capacity: Int = 1000,  // it answers 413 to a batch with more returns
  pub answers: List<FakeResponse> = [],  // for the next batches, which it doesn't file
  pub feed_answers: List<FakeResponse> = [],  // for the next polls
  pub first_page: Text? = none,  // given in place of the feed's start
  pub posted_at: List<Moment> = [],
}

data Submission is Json { returns: List<Submitted> }
data Submitted { id: Text, features: List<Text> }

pub FakeAgency is Peers {
  fn respond(edit self, request: PeerRequest) -> FakeResponse {
    expect request.header("authorization") == "Bearer placeholder"
    match request.route {
      ["POST", "returns"] => @answer_batch(request)
      ["GET", "verdicts"] => @answer_poll(request)
      else => FakeResponse { status: 404 }
    }
  }
}

fn FakeAgency.answer_batch(edit self, request: PeerRequest) -> FakeResponse {
  @posted_at.push(request.at)
  if not @answers.is_empty() { return @answers.remove(0) }
  if @refusals > 0 {
    @refusals -= 1
    return FakeResponse { status: 503 }
  }

  batch = json.decode<Submission>(request.body) catch e { panic("{e}") }
  if batch.returns.size > @capacity { return FakeResponse { status: 413 } }
  for one in batch.returns {
    if @unwanted.get(one.id) is some(status) { return FakeResponse { status } }
  }

  for one in batch.returns { @file(one, request.at) }
  FakeResponse { status: 202, delay_ms: @reply_delay.ms() }
}

fn FakeAgency.file(edit self, one: Submitted, at: Moment) {
  if @filed.has(one.id) {
    @repeats += 1
    return
  }

  @filed.push(one.id)
  is_faulty = not @faulty.is_empty() and @faulty.words().all(word => one.features.has(word))
  accepted = @filed.size <= @spared or not is_faulty
  reason = if accepted { "" } else { "E42" }
  @feed.push((at + @delay, Verdict { id: one.id, accepted, reason }))
}

fn FakeAgency.answer_poll(edit self, request: PeerRequest) -> FakeResponse {
  if not @feed_answers.is_empty() { return @feed_answers.remove(0) }
  if request.query["after"] == "0" and @first_page is some(body) { return FakeResponse { body } }

  @polls += 1
  if @stuck_page is some(stuck) { return FakeResponse { body: json.encode(stuck) } }

  if @busy_polls > 0 {
    @busy_polls -= 1
    @feed.push((request.at, Verdict { id: "other{@polls}", accepted: true }))
  }

  after = request.query["after"].to_int() else panic("the position is a number")
  coming = @feed[after..].first_items(@page_size)
  due = coming.first_items(coming.find_where(((at, _)) => at > request.at) else coming.size)
  page = Page { verdicts: due.map(((_, verdict)) => verdict), next: after + due.size }
  FakeResponse { body: json.encode(page), delay_ms: @page_delay.ms() }
}

pub fn retry_after(status: Int, value: Str) -> FakeResponse {
  FakeResponse { status, headers: [("retry-after", value)] }
}

pub table Setback | status: Int {
  too_many        | 429
  unavailable     | 503
  broken          | 500
  too_large       | 413
}
