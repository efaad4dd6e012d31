// The two tasks that wait on the agency, so that the worker never has to. They decide nothing, and
// only bring it news.
import queue
import tasks
import ./agency { Agency }
import ./ledger { Page }
import ./returns { Id, Return }

// The worker may try again as soon as it hears of a failure.
const pause_after_failure = 200ms

pub type News =
  | delivered(List<Id>)
  | turned_away(List<Id>, status: u16)
  | not_delivered(problem: Text, wait: Duration)
  | verdicts(Page)
  | caught_up
  | feed_failed(problem: Text)

pub shared port NewsQueue = queue.Queue<News> { handle }
pub shared port BatchQueue = queue.Queue<List<Return>> { handle }

fn news(take request: queue.Request<News>) -> queue.Response<News> { NewsQueue.handle(request) }

fn batches(take request: queue.Request<List<Return>>) -> queue.Response<List<Return>> {
  BatchQueue.handle(request)
}

// Each batch is answered by one `delivered`, `turned_away` or `not_delivered`. Wait for that before
// the next.
pub fn deliver(take filings: List<Return>) {
  if not queue.try_put(batches, filings) { panic("one batch is sent at a time") }
}

pub fn next_news(timeout: Duration) -> News? {
  if tasks.limit_waits(timeout, () => queue.pop(news)) is :ok(item) { item } else { none }
}

pub fn deliver_batches(agency: Agency) {
  while queue.pop(batches) is :ok(filings) {
    item = try_delivery(agency, filings)
    if item is :not_delivered(_, _) and tasks.sleep(pause_after_failure) is not :woke { return }
    if not queue.put(news, item) { return }
  }
}

fn try_delivery(agency: Agency, filings: [Return]) -> News {
  // Returns count as delivered only if the agency took them.
  claim before Agency.submit(_, sent) { sent == filings }
  claim if result is :delivered(ids) {
    Agency.submit returned :taken and ids == filings.map(filing => filing.id)
  }

  claim if result is :turned_away(ids, status) {
    last Agency.submit returned answer
      and answer == :turned_away(status)
      and ids == filings.map(filing => filing.id)
  }

  ids = filings.map(filing => filing.id)
  match agency.submit(filings) {
    :taken => :delivered(ids)
    :turned_away(status) => :turned_away(ids, status)
    :in_doubt(problem, wait) => :not_delivered(problem, wait)
  }
}

// The first batch waits until the feed has ended or failed once, so until then the feed isn't
// allowed to ask for a wait.
pub fn collect_verdicts(agency: Agency, start: Size, interval: Duration) {
  var position = start, may_wait = false
  loop {
    item = try_collection(agency, position, may_wait)
    has_more = item is :verdicts(_)
    if item is :verdicts(page) { position = page.next } else { may_wait = true }
    if not queue.put(news, item) { return }
    if not has_more and tasks.sleep(interval) is not :woke { return }
  }
}

fn try_collection(agency: Agency, position: Size, may_wait: Bool) -> News {
  page = agency.verdicts_after(position, may_wait) catch e {
    return :feed_failed(e.operator_message())
  }

  :verdicts(page else return :caught_up)
}
