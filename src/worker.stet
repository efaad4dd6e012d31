// The worker. One task owns the ledger and makes every decision, while two others wait on the
// agency. So a slow agency can't delay a warning, and the decisions can't race with each other.
import client
import io
import queue
import tasks
import ./agency { Agency }
import ./batches { next_batch }
import ./casualties { pressing_toll }
import ./couriers { BatchQueue, News, NewsQueue }
import ./deadlines { HeldReminders, UrgentReminder, undeliverable }
import ./delivery { Delivery }
import ./inbox { Contents, Inbox, Shelf, is_refiled }
import ./intake { sort_lines }
import ./journal { Journal }
import ./ledger { Event, Ledger, Page }
import ./options { BatchSize, Options }
import ./returns { Id, Return }
import ./review { next_change }
import ./surges { surge }
import ./trials { have_passed, is_fair }
import ./warrants { is_warranted }
import ./withdrawals { requested, ruling_on }
import ./wording {
  casualty_warning, changed_warning, clock_time, describe_hold, endless_feed_warning,
  failure_warning, held_warning, printable, refusal_warning, stuck_warning, summary, surge_warning,
  undeliverable_warning, unreadable_warning, urgent_warning, withdrawal_warning,
}

const scan_interval = 1s
const catch_up_time = 5m  // the longest that sending waits for the feed's end, on starting

type Worker {
  options: Options,
  books: Ledger,
  journal: Journal,
  inbox: Inbox,
  held_reminders: HeldReminders = HeldReminders.new(),
  urgent_reminder: UrgentReminder = UrgentReminder.new(),
  surge_told_at: MonotonicTime? = none,
  delivery: Delivery,
  // Verdicts may have piled up while the worker was stopped. So the first batch waits until the
  // feed has ended or failed, or `catch_up_time` has passed.
  is_waiting_for_feed: Bool = true,
  sending: Health = Health { job: "send returns" },
  feed: Health = Health { job: "get verdicts" },
}

pub fn run(folder: Path, service: Agency, chosen: Options) {
  io.make_private_folders(folder)
  (opened, books) = journal.open(folder)
  position = books.feed_position
  var worker = Worker {
    options: chosen,
    books,
    journal: opened,
    inbox: Inbox.open(folder),
    delivery: Delivery.new(Clock.monotonic()),
  }

  with NewsQueue = queue.Queue<News>.new(4),
      BatchQueue = queue.Queue<List<Return>>.new(1),
      Http = client.new_pool(quiet: true) {
    tasks.cancel_when(
      () => worker.work(),
      () => {
        _ = tasks.all(
          () => couriers.deliver_batches(service),
          () => couriers.collect_verdicts(service, position, chosen.poll_every),
        )
      },
    )
  }
}

fn Worker.work(edit self) {
  // A return is withdrawn only on a request that names it.
  claim before Journal.add(_, event) {
    if event is :withdrawn(id) { last requested returned asked and asked == id }
  }

  say([summary(@books)])

  // The last run may have stopped between saving an event and acting on it.
  say(undeliverable(@books).map(one => undeliverable_warning(one.id, one.obstacle)))
  for index in 0..@books.holds.size { @warn_of_casualties(index) }
  @review_holds()

  var scan_at = Clock.monotonic(), turn_at = scan_at
  catch_up_by = Clock.monotonic() + catch_up_time
  while not tasks.is_canceled() {
    if Clock.monotonic() >= scan_at {
      found = @inbox.scan()
      for name in found.to_read { @take_file(name) }
      say(found.newly_stuck.map(name => stuck_warning(name)))
      say(@inbox.take_changed().map(path => changed_warning(path)))
      @warn_of_held()
      @warn_of_urgent()
      if @options.until_done and @is_done() { return say([summary(@books)]) }
      scan_at = Clock.monotonic() + scan_interval
    }

    // A busy feed may never end.
    if @is_waiting_for_feed and Clock.monotonic() >= catch_up_by {
      @is_waiting_for_feed = false
      say([endless_feed_warning(catch_up_time)])
    }

    if @next_call_at(turn_at) is some(due) and Clock.monotonic() >= due {
      if @delivery.is_mid_turn() {
        @continue_turn()
      } else {
        @mark_used_ids()
        was_sent = @send_batch()
        @warn_of_urgent()
        turn_at = Clock.monotonic()
          + if was_sent { @options.batch_every } else { min(@options.batch_every, scan_interval) }
      }
    }

    wake_at = min(scan_at, @next_call_at(turn_at) else scan_at)
    if couriers.next_news(max(wake_at - Clock.monotonic(), 1ms)) is some(news) {
      @handle(news)
      @warn_of_urgent()
    }
  }
}

fn Worker.is_done(self) -> Bool {
  @inbox.is_empty()
    and @books.entries.all(
      (_, entry) => entry.stage is :accepted | :rejected | :undeliverable(_) | :withdrawn(_)
    )
}

// Returns none until the worker has caught up, since a correction, or a more urgent return, may
// have been submitted while it was stopped.
fn Worker.next_call_at(self, turn_at: MonotonicTime) -> MonotonicTime? {
  if not @inbox.has_caught_up() or @is_waiting_for_feed { return none }
  @delivery.next_call_at(turn_at)
}

// Their verdicts may have settled the returns meanwhile, and a new batch has to wait its turn.
fn Worker.continue_turn(edit self) {
  if @books.count_at(:unconfirmed) > 0 { _ = @send_batch() } else { @delivery.end_turn() }
}

// The journal comes first, so the worker never acts on what a crash could make it forget.
fn Worker.record(edit self, take event: Event) {
  proved require is_warranted(@books, event, @options.window)
  claim before Ledger.apply(_, applied) {
    any Journal.add(_, saved) returned _ { saved == applied }
  }

  @journal.add(event)
  @books.apply(event)
}

fn Worker.take_file(edit self, name: Str) {
  // A file is shelved as done only if every line was good, and not before its returns are saved, or
  // the return that it asks to withdraw has been.
  claim before Inbox.put_away(_, _, shelf, _) {
    if last sort_lines returned sorted {
      (shelf is :done) == sorted.refused.is_empty()
        and (sorted.taken.is_empty()
          or any Journal.add(_, event) returned _ {
            event is :received(saved) and saved == sorted.taken
          })
    } else {
      shelf is :refused
        or (last requested returned asked
          and asked is some(id)
          and ((old @books).stage_of(id) is some(:withdrawn(_))
            or any Journal.add(_, event) returned _ { event is :withdrawn(saved) and saved == id }))
    }
  }

  claim before sort_lines(_, _, yields) { yields == is_refiled(name) }
  claim before requested(named, contents) {
    named == name
      and last Inbox.read returned found
      and found is some(file)
      and file.bytes == contents
  }

  some(Contents { bytes, stat }) = @inbox.read(name) else {
    say([unreadable_warning(name)])
    return @inbox.put_away(name, :refused, none)
  }

  if requested(name, bytes) is some(id) {
    shelf = @withdraw(id)
    return @inbox.put_away(name, shelf, stat)
  }

  sorted = sort_lines(@books, bytes, is_refiled(name))
  if not sorted.taken.is_empty() { @record(:received(sorted.taken)) }
  say(
    ["took {sorted.taken.size.with_noun("return", "returns")} from {name}"]
      + sorted.replaced.map(id => "{id} is replaced by its new version")
      + sorted.refused.map(refusal => refusal_warning(name, refusal))
  )
  @inbox.put_away(name, if sorted.refused.is_empty() { :done } else { :refused }, stat)
}

// Returns where the request belongs.
fn Worker.withdraw(edit self, id: Id) -> Shelf {
  // The worker says nothing of a return that it may withdraw until that's safe from a crash.
  claim before say(_) {
    if (old @books).stage_of(id) is some(:waiting | :undeliverable(_) | :rejected) {
      any Journal.add(_, event) returned _ { event is :withdrawn(saved) and saved == id }
    }
  }

  // Of one that it may not withdraw, it says only that.
  claim before say(lines) {
    if ruling_on(old @books, id) is :refused(message) { lines == ["ATTENTION {message}"] }
  }

  claim if succeeds {
    (result is :done) == (@books.stage_of(id) is some(:withdrawn(_)))
  }

  match ruling_on(@books, id) {
    :allowed => {
      @record(:withdrawn(id))
      say(["{id} is withdrawn"])
    }
    :repeated => {}
    :refused(message) => {
      say([withdrawal_warning(message)])
      return :refused
    }
  }

  :done
}

fn Worker.warn_of_held(edit self) {
  claim if succeeds { say called }
  claim before say(lines) {
    last Clock.now returned now and every id, entry in (old @books).entries {
      if (old @books).is_held(entry) and entry.filing.deadline <= now + old @options.warn_before {
        lines.has(held_warning(old @books, id, now))
          or (old @held_reminders).cover(old @books, entry, now)
      }
    }
  }

  now = Clock.now()
  due = @held_reminders.take_due(@books, now, @options.warn_before)
  say(due.map(id => held_warning(@books, id, now)))
}

// This follows every step that changes the ledger, since the count may leave zero, or touch it,
// only for a moment.
fn Worker.warn_of_urgent(edit self) {
  claim after UrgentReminder.take_due(_, _, _) returned some(_) { say called }
  claim before say(lines) {
    last UrgentReminder.take_due returned due
      and due is some(found)
      and lines.has(urgent_warning(found))
  }

  if @urgent_reminder.take_due(@books, Clock.now()) is some(found) { say([urgent_warning(found)]) }
}

// The agency would ignore these returns, and they'd wait for their verdicts forever.
fn Worker.mark_used_ids(edit self) {
  claim if succeeds {
    every _, entry in @books.entries { not @books.would_be_ignored(entry) }
  }

  claim after Journal.add(_, _) returned _ { say called }

  ids = @books.waiting_with_used_ids()
  if ids.is_empty() { return }
  @record(:found_in_use(ids))
  say(ids.map(id => undeliverable_warning(id, :id_in_use)))
}

// Returns false if there's nothing to send.
fn Worker.send_batch(edit self) -> Bool {
  proved require @books.count_at(:unconfirmed) > 0
    or every _, entry in @books.entries { not @books.would_be_ignored(entry) }
  claim before next_batch(books, now, size, trial_interval) {
    identical(books, old @books)
      and any Clock.now() returned moment { moment == now }
      and size == old @options.batch_size
      and trial_interval == old @options.trial_every
  }

  // What's handed over is the batch that was chosen and journaled, or else one that's in doubt.
  claim before couriers.deliver(filings) {
    if (old @books).count_at(:unconfirmed) == 0 {
      last next_batch returned batch
        and (any Journal.add(_, event) returned _ {
          event is :dispatched(saved, _) and saved == batch
        })
        and every id, entry in (old @books).entries {
          filings.has(entry.filing) == batch.carries(id)
        }
    } else {
      every filing in filings { (old @books).stage_of(filing.id) == :unconfirmed }
    }
  }

  // No return goes again once it's confirmed, none is altered, and a held one goes only as a trial.
  claim before couriers.deliver(filings) {
    every filing in filings {
      (old @books).entries.get(filing.id) is some(entry)
        and entry.filing == filing
        and entry.stage is :waiting | :unconfirmed
        and if (old @books).is_held(entry) {
          any Journal.add(_, event) returned _ {
            event is :dispatched(batch, at) and any pick in batch.trials {
              pick.id == filing.id and is_fair(old @books, pick, at, old @options.trial_every)
            }
          }
        }
    }
  }

  claim before couriers.deliver(filings) {
    1 <= filings.size <= old @options.batch_size
      and every i in 1..filings.size { filings[i - 1].deadline <= filings[i].deadline }
  }

  claim if succeeds { result == couriers.deliver called }

  // Something is sent whenever a return is free to go, or in doubt.
  claim if succeeds and not result {
    every _, entry in @books.entries {
      entry.stage is not :unconfirmed and (entry.stage is not :waiting or @books.is_held(entry))
    }
  }

  // Returns that the agency may already have are settled before any others leave.
  if @books.count_at(:unconfirmed) == 0 {
    now = Clock.now()
    batch = next_batch(@books, now, @options.batch_size, @options.trial_every)
    if batch.ids().is_empty() { return false }

    @record(:dispatched(batch, now))
    @delivery.begin_batch()
    proof batches.batch_goes_whole(@books, batch)
    prove @books.stage_of(batch.ids()[0]) == :unconfirmed
    say(batch.trials.map(pick => "{pick.id} goes as a trial for hold {pick.hold + 1}"))
  }

  room = @delivery.begin_call(@options.batch_size)
  couriers.deliver(batches.unconfirmed(@books, room))
  true
}

fn Worker.handle(edit self, take news: News) {
  // A person is told that sending fails only while there's a return that may not have arrived.
  claim if news is :not_delivered(_, _) and (old @books).count_at(:unconfirmed) == 0 {
    Health.fail_with never called
  }

  // A return is saved as turned away only if the agency did that to it alone.
  claim before Journal.add(_, event) {
    if event is :turned_away_alone(id, status) {
      news is :turned_away([only], answer) and only == id and answer == status
    }
  }

  match take news {
    :delivered(ids) => {
      @record(:confirmed(ids))
      say(@sending.succeed() + ["sent {ids.size.with_noun("return", "returns")}"])
      @delivery.go_on()
    }
    :turned_away([id], status) => {
      @mark_turned_away(id, status)
      @delivery.go_on()
    }
    :turned_away(ids, status) => {
      say(["the agency answered {status} to {ids.size} returns, so they go in smaller batches"])
      @delivery.go_on(split_into: [BatchSize(ids.size.ceil_div(2)), BatchSize(ids.size / 2)])
    }
    :not_delivered(problem, wait) => {
      @delivery.keep_quiet_until(Clock.monotonic() + wait)
      if wait > 0s { say(["the agency is busy, so no returns go for {wait}"]) }
      if @books.count_at(:unconfirmed) == 0 {
        @delivery.end_turn()  // Their verdicts show that they arrived.
      } else if not @delivery.try_again() {
        say(@sending.fail_with(problem))
      }
    }
    :verdicts(page) => {
      say(@feed.succeed())
      @hear(page)
    }
    :caught_up => {
      @is_waiting_for_feed = false
      say(@feed.succeed())
    }
    // Deadlines don't wait for the feed to be repaired, so sending goes on without it.
    :feed_failed(problem) => {
      @is_waiting_for_feed = false
      say(@feed.fail_with(problem))
    }
  }
}

fn Worker.mark_turned_away(edit self, id: Id, status: u16) {
  claim after Journal.add(_, _) returned _ { say called }

  if @books.stage_of(id) != :unconfirmed { return }  // Its verdict has come meanwhile.
  @record(:turned_away_alone(id, status))
  say(@sending.succeed() + [undeliverable_warning(id, :answered(status))])
}

fn Worker.hear(edit self, take page: Page) {
  known = @books.outcomes.size
  @record(:heard(page, Clock.now()))
  rejections = @books.outcomes[known..].filter(outcome => outcome.is_rejected)
  say(rejections.map(outcome => "{outcome.id} is rejected: {outcome.reason}"))
  @review_holds()
}

fn Worker.review_holds(edit self) {
  claim if succeeds {
    every hold in @books.holds { hold.status is not :active or not have_passed(@books, hold) }
  }

  while next_change(@books, Clock.now(), @options.window) is some(change) {
    changed: List<Int> = match change {
      :hold_lifted(index, _) => [index]
      :hold_narrowed(index, _, _) => [index, @books.holds.size]
      else => [@books.holds.size]
    }

    @record(change)
    say(changed.flat_map(index => describe_hold(@books, index)))
    if change is :hold_lifted(index, _) { @warn_of_casualties(index) }
  }

  @warn_of_surge()
}

fn Worker.warn_of_casualties(self, index: Size) {
  toll = pressing_toll(@books, @books.holds[index], Clock.now(), @options.warn_before) else return
  say([casualty_warning(index, toll)])
}

fn Worker.warn_of_surge(edit self) {
  if @surge_told_at is some(at) and Clock.monotonic() - at < 1h { return }
  latest = surge(@books, Clock.now() - @options.window) else return
  say([surge_warning(latest)])
  @surge_told_at = Clock.monotonic()
}

// Whether a kind of call to the agency is working. Its methods return what to tell a person.
type Health { job: Text, is_failing: Bool = false }

fn Health.fail_with(edit self, problem: Str) -> List<Text> {
  if replace(edit @is_failing, true) { [] } else { [failure_warning(@job, problem)] }
}

fn Health.succeed(edit self) -> List<Text> {
  if replace(edit @is_failing, false) { ["can {@job} again"] } else { [] }
}

fn say(lines: [Text]) {
  if lines.is_empty() { return }
  now = clock_time(Clock.now())
  io.write_stdout(printable(lines.map(line => "{now} {line}")))
}
