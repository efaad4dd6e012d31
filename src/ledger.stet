// All that the worker knows. It changes only by events, so replaying them restores it.
import json { Json }
import ./holds { Grounds, Hold, Trial }
import ./returns { Attempt, Id, Return }
import ./tallies { Outcome }

pub type Stage =
  | waiting      // not sent yet
  | unconfirmed  // put in a batch, which the agency may or may not have
  | awaiting     // the agency has it, and has given no verdict
  | accepted
  | rejected
  | undeliverable(Obstacle)        // the agency won't take it, so it has never been filed
  | withdrawn(was_rejected: Bool)  // by a person, for good

pub type Obstacle =
  | answered(status: u16)  // when it went alone
  | id_in_use              // so the agency would ignore it as a repeat

// Whether the agency surely hasn't got the return, so that a new submission can take its place.
pub fn Stage.is_replaceable(self) -> Bool { self is :waiting | :undeliverable(_) }

// Whether the agency can't be about to accept the return, and hasn't already.
pub fn Stage.is_withdrawable(self) -> Bool { self is :waiting | :undeliverable(_) | :rejected }

// The stage as holds and trials see it, since a withdrawal doesn't undo a rejection.
pub fn Stage.as_judged(self) -> Stage {
  claim (result is :rejected) == (self is :rejected | :withdrawn(true))
  claim result is :rejected or result == self

  if self is :withdrawn(true) { :rejected } else { self }
}

// One attempt at filing a return.
pub data Entry {
  filing: Return,
  stage: Stage = :waiting,
  batch: Size = 0,  // the last batch that it left in, counting from 1, or 0 if it never has
  version: Int = 0,  // how many times the return has been replaced, in any of its attempts
  reason: Text = "",  // the one that came with its verdict
  replaced: List<Return> = [],  // this attempt's earlier versions
}

// Whether this line would take the attempt back to a version that has been replaced. Older
// journals have such lines, so it's the inbox that refuses them, and not the ledger.
pub fn Entry.is_undone_by(self, filing: Return) -> Bool {
  @stage.is_replaceable() and filing != @filing and @replaced.has(filing)
}

pub fn Entry.is_stopped_by(self, hold: Hold) -> Bool {
  claim result
    == (@stage is :waiting
      and not @filing.send_anyway
      and hold.status is :active
      and every named in hold.grounds.pattern { @filing.features.has(named) })

  @stage is :waiting and not @filing.send_anyway and hold.stops(@filing.features)
}

// `id` is an attempt's id at the agency.
pub data Verdict { id: Text, accepted: Bool, reason: Text = "" }

// A page of the agency's feed of verdicts. `next` is where the following page starts.
pub data Page { verdicts: List<Verdict>, next: Size }

pub Page is Json

// `hold` is a position in the ledger's holds.
pub data TrialPick { id: Id, hold: Size }

pub data Batch { trials: List<TrialPick> = [], regular: List<Id> = [] }

pub fn Batch.ids(self) -> List<Id> { @trials.map(pick => pick.id) + @regular }

pub spec fn Batch.carries(self, id: Str) -> Bool {
  @trials.any(pick => pick.id == id) or @regular.any(one => one == id)
}

pub type Event =
  | received(List<Return>)
  | dispatched(Batch, at: Moment)
  | confirmed(List<Id>)
  | turned_away_alone(id: Id, status: u16)  // So it's undeliverable.
  | heard(page: Page, at: Moment)
  | hold_started(Grounds, at: Moment)
  | hold_narrowed(hold: Size, Grounds, at: Moment)
  | hold_lifted(hold: Size, at: Moment)
  | withdrawn(id: Id)
  | found_in_use(List<Id>)  // They're undeliverable, since the agency already has their ids.

pub Event is Json {
  is_saved = true
  turned_away_alone as "set_aside"
}

pub type Ledger {
  // Each return's latest attempt, in the order that the returns arrived.
  pub readonly entries: Map<Text, Entry> = Map(),
  pub readonly superseded: Map<(Text, Int), Entry> = Map(),  // the earlier attempts, by number
  pub readonly aliases: Map<Text, Text> = Map(),  // whose each later attempt's id at the agency is
  // The ids at the agency that had a verdict while no return's latest attempt had left under them.
  pub readonly used_ids: Set<Text> = Set(),
  pub readonly outcomes: List<Outcome> = [],  // in the order that they were heard
  pub readonly holds: List<Hold> = [],
  pub readonly batch_count: Size = 0,
  pub readonly feed_position: Size = 0,
}
  claim every id, entry in @entries { entry.filing.id == id }
  // Every attempt but a return's latest was rejected, so no return is accepted twice.
  claim every id, entry in @entries {
    every number in 1..entry.filing.attempt { @superseded.has((id, number)) }
  }
  claim every key, entry in @superseded {
    entry.stage is :rejected
      and entry.filing.id == key.0
      and entry.filing.attempt == key.1
      and @entries.get(key.0) is some(latest)
      and key.1 < latest.filing.attempt
  }
  // No two returns share an id at the agency.
  claim every id, entry in @entries { leads_to(@aliases, entry.filing.name_at_agency(), id) }
  claim every key, entry in @superseded { leads_to(@aliases, entry.filing.name_at_agency(), key.0) }
  // Only an attempt that has its verdict is evidence, and it's evidence of that verdict.
  claim every outcome in @outcomes {
    @attempt(outcome.id, outcome.attempt) is some(entry)
      and entry.stage.as_judged()
        == (if outcome.is_rejected { Stage.rejected } else { Stage.accepted })
      and entry.filing.features == outcome.features
      and entry.batch == outcome.batch
      and entry.reason == outcome.reason
  }
  // Each attempt that has a verdict is evidence exactly once.
  claim @outcomes.size
    == @superseded.size
      + @entries.values().count(entry => entry.stage is :accepted | :rejected | :withdrawn(true))
  claim every i in 0..@outcomes.size {
    every j in 0..i {
      @outcomes[j].id != @outcomes[i].id or @outcomes[j].attempt != @outcomes[i].attempt
    }
  }
  // No attempt is forgotten. One that the agency may have is never changed, and never waits to
  // leave again.
  claim every method {
    every id, was in old @entries {
      @attempt(id, was.filing.attempt) is some(entry)
        and (was.stage is :waiting | :undeliverable(_)
          or (entry.stage is not :waiting and entry.filing == was.filing))
    }
  }
  // No version of a return's latest attempt is forgotten.
  claim every method {
    every id, was in old @entries {
      if @entries.get(id) is some(entry) and entry.filing.attempt == was.filing.attempt {
        (entry.filing == was.filing or entry.replaced.has(was.filing))
          and every version in was.replaced { entry.replaced.has(version) }
      }
    }
  }
  claim every method {
    every key, was in old @superseded { @superseded.get(key) == was }
  }
  // The first verdict on an attempt stands, and so does the evidence that it gave.
  claim every method {
    (old @outcomes).is_prefix_of(@outcomes) and every id, was in old @entries {
      if was.stage is :accepted | :rejected {
        @attempt(id, was.filing.attempt) == was or @entries.get(id) == was.after_withdrawal()
      }
    }
  }
  // A withdrawal is final. The return gets no new stage, version or attempt.
  claim every method {
    every id, was in old @entries {
      if was.stage is :withdrawn(_) { @entries.get(id) == was }
    }
  }

pub fn Ledger.new() -> Ledger { Ledger {} }

pub fn Ledger.stage_of(self, id: Str) -> Stage? { @entries.get(id)?.stage }

pub fn Ledger.attempt(self, id: Str, number: Attempt) -> read Entry? {
  latest = try @entries.get(id)
  if latest.filing.attempt == number { latest } else { @superseded.get((copy id, number)) }
}

// A trial is one attempt, so it keeps its verdict when its return is filed again or withdrawn.
pub fn Ledger.stage_of_trial(self, trial: Trial) -> Stage? {
  claim if @entries.get(trial.id) is some(latest) {
    (if trial.attempt == latest.filing.attempt { result == latest.stage.as_judged() })
      and (if trial.attempt < latest.filing.attempt { result == Stage.rejected })
  }

  (try @attempt(trial.id, trial.attempt)).stage.as_judged()
}

// The return that has this id at the agency, for any of its attempts.
pub fn Ledger.owner_of(self, agency_id: Str) -> Text? {
  if @aliases.get(agency_id) is some(id) { return id }
  if @entries.has(agency_id) { agency_id } else { none }
}

// Whether a return's latest attempt has ever left under this id at the agency.
fn Ledger.has_left_as(self, agency_id: Str) -> Bool {
  claim result == @has_sent(agency_id)

  id = @owner_of(agency_id) else return false
  entry = @entries.get(id) else panic("an id at the agency belongs to a known return")
  entry.batch > 0 and entry.filing.agency_id() == agency_id
}

// The unsent returns that the agency would ignore, since it already has their ids.
pub fn Ledger.waiting_with_used_ids(self) -> List<Id> {
  claim every id, entry in @entries { result.has(id) == @would_be_ignored(entry) }
  claim every id in result { @entries.has(id) }

  if @used_ids.is_empty() { return [] }  // This is usual, and saves a pass before each batch.

  var found = List<Id>()
  for _, entry in @entries {
    if entry.stage is :waiting and @used_ids.has(entry.filing.agency_id()) {
      found.push(entry.filing.id)
    }
  }

  found
}

// Whether this is a return's first attempt, a new version of one that the agency surely hasn't got,
// or the one after a rejection.
pub fn Ledger.is_in_turn(self, filing: Return) -> Bool {
  claim result == comes_after(@entries.get(filing.id), filing)

  latest = @entries.get(filing.id) else return filing.attempt == 1
  if filing.attempt == latest.filing.attempt { return latest.stage.is_replaceable() }
  filing.attempt - 1 == latest.filing.attempt and latest.stage is :rejected
}

pub fn Ledger.count_at(self, stage: Stage) -> Int {
  @entries.count((_, entry) => entry.stage == stage)
}

pub fn Ledger.count_undeliverable(self) -> Int {
  @entries.count((_, entry) => entry.stage is :undeliverable(_))
}

pub fn Ledger.count_withdrawn(self) -> Int {
  @entries.count((_, entry) => entry.stage is :withdrawn(_))
}

// Being held isn't stored, so it can't outlast a hold or miss a return that arrives during one.
pub fn Ledger.is_held(self, entry: Entry) -> Bool {
  claim result
    == (entry.stage is :waiting and not entry.filing.send_anyway and any hold in @holds {
      hold.status is :active
        and every named in hold.grounds.pattern { entry.filing.features.has(named) }
    })

  @holds.any(hold => entry.is_stopped_by(hold))
}

// The positions of the holds that stop this return.
pub fn Ledger.holds_on(self, entry: Entry) -> List<Int> {
  claim result == range_list(0, @holds.size).filter(index => entry.is_stopped_by(@holds[index]))

  var found = List<Int>()
  for index, hold in @holds {
    if entry.is_stopped_by(hold) { found.push(index) }
  }

  found
}

// Whether it has each return and hold that the event is about. Verdicts may be about any return.
pub fn Ledger.can_apply(self, event: Event) -> Bool {
  match event {
    :dispatched(batch, _) =>
      batch.ids().all(id => @entries.has(id)) and batch.trials.all(pick => pick.hold < @holds.size)
    :confirmed(ids) | :found_in_use(ids) => ids.all(id => @entries.has(id))
    :turned_away_alone(id, _) | :withdrawn(id) => @entries.has(id)
    :hold_narrowed(hold, _, _) | :hold_lifted(hold, _) => hold < @holds.size
    :received(filings) => filings.all(one => one.attempt == 1 or @entries.has(one.id))
    :heard(_, _) | :hold_started(_, _) => true
  }
}

pub fn Ledger.apply(edit self, take event: Event) {
  claim match event {
    :received(filings) => has_received(old self, self, filings)
    :dispatched(batch, _) => every id, was in old @entries {
      @entries.get(id) == was.after_leaving(batch.carries(id), @batch_count)
    }
    :confirmed(ids) => every id, was in old @entries {
      @entries.get(id) == was.after_confirmation(ids)
    }
    :turned_away_alone(named, status) => every id, was in old @entries {
      @entries.get(id)
        == if id == named and was.stage is :unconfirmed {
          Entry { ..was, stage: :undeliverable(:answered(status)) }
        } else {
          was
        }
    }
    :heard(page, _) => every id, was in old @entries {
      @entries.get(id) == was.after_verdicts(page.verdicts)
    }
    :withdrawn(named) => every id, was in old @entries {
      @entries.get(id) == if id == named { was.after_withdrawal() } else { was }
    }
    :found_in_use(ids) => every id, was in old @entries {
      @entries.get(id) == was.after_marking_in_use(ids)
    }
    else => identical(@entries, old @entries)
  }

  claim event is :received(_) or every id, _ in @entries { (old @entries).has(id) }
  claim @batch_count == old @batch_count + Int(event is :dispatched(_, _))

  // Nothing but the agency's word makes a return accepted or rejected.
  claim event is :heard(_, _) or every id, entry in @entries {
    if entry.stage is :accepted | :rejected { (old @entries).get(id) == entry }
  }

  // Nothing but its own withdrawal makes a return withdrawn.
  claim every id, entry in @entries {
    if entry.stage is :withdrawn(_) {
      (old @entries).get(id) == entry or (event is :withdrawn(named) and named == id)
    }
  }

  claim if event is :heard(page, at) {
    @feed_position == page.next and every outcome in @outcomes[(old @outcomes).size..] {
      @entries.get(outcome.id) is some(entry)
        and entry.filing.attempt == outcome.attempt
        and is_from(outcome, entry.filing, page.verdicts, at)
    }
  } else {
    @outcomes == old @outcomes and @feed_position == old @feed_position
  }

  // An id counts as used exactly if it has a verdict before it has been sent.
  claim every name: Text {
    @used_ids.has(name)
      == ((old @used_ids).has(name)
        or (event is :heard(page, _)
          and page.verdicts.any(verdict => verdict.id == name)
          and not (old self).has_sent(name)))
  }

  claim every index, was in old @holds {
    @holds.get(index) is some(hold)
      and hold.grounds == was.grounds
      and hold.started_at == was.started_at
      and hold.verdicts_known == was.verdicts_known
      and (if event is :turned_away_alone(id, _) and (old self).stage_of(id) == :unconfirmed {
        hold.trials == was.trials.filter(
          trial => trial.id != id or trial.attempt != (old @entries)[id].filing.attempt
        )
      } else {
        hold.trials == was.trials + new_trials(event, index, old @entries)
      })
      and match event {
        :hold_lifted(named, at) if named == index => hold.status == :lifted(at, @batch_count)
        :hold_narrowed(named, _, at) if named == index =>
          hold.status == :narrowed(at, (old @holds).size)
        else => hold.status == was.status
      }
  }

  claim if event is :hold_started(grounds, at) | :hold_narrowed(_, grounds, at) {
    @holds.size == (old @holds).size + 1
      and @holds.last() == Hold { grounds, started_at: at, verdicts_known: @outcomes.size }
  } else {
    @holds.size == (old @holds).size
  }

  match take event {
    :received(filings) => for filing in take filings { @receive(filing) }
    :dispatched(batch, at) => {
      @batch_count += 1
      ids = batch.ids()
      for done, leaving in ids {
        invariant every id, was in old @entries {
          @entries.get(id) == was.after_leaving(ids[..done].has(id), @batch_count)
        }

        @dispatch(leaving)
      }

      for done, pick in batch.trials {
        invariant every index, was in old @holds {
          @holds[index].trials
            == was.trials + trials_for(index, batch.trials[..done], at, old @entries)
        }

        attempt = @entries[pick.id].filing.attempt
        @holds[pick.hold].trials.push(Trial { id: pick.id, attempt, sent_at: at })
      }
    }
    :confirmed(ids) => for done, named in ids {
      invariant every id, was in old @entries {
        @entries.get(id) == was.after_confirmation(ids[..done])
      }

      @confirm(named)
    }
    :turned_away_alone(id, status) => @mark_turned_away(id, status)
    :heard(page, at) => {
      for done, verdict in page.verdicts {
        invariant every id, was in old @entries {
          @entries.get(id) == was.after_verdicts(page.verdicts[..done])
        }

        invariant every name: Text {
          @used_ids.has(name)
            == ((old @used_ids).has(name)
              or (page.verdicts[..done].any(one => one.id == name)
                and not (old self).has_sent(name)))
        }

        prove @has_sent(verdict.id) == (old self).has_sent(verdict.id)
        @hear(verdict, at)
      }

      @feed_position = page.next
    }
    :hold_started(grounds, at) => @start_hold(grounds, at)
    :hold_narrowed(hold, grounds, at) => {
      @holds[hold].status = :narrowed(at, @holds.size)
      @start_hold(grounds, at)
    }
    :hold_lifted(hold, at) => @holds[hold].status = :lifted(at, @batch_count)
    :withdrawn(id) => @withdraw(id)
    :found_in_use(ids) => for done, named in ids {
      invariant every id, was in old @entries {
        @entries.get(id) == was.after_marking_in_use(ids[..done])
      }

      @mark_id_in_use(named)
    }
  }
}

// A new version or a new attempt takes its return's place in the order of arrival.
fn Ledger.receive(edit self, take filing: Return) {
  if not @is_in_turn(filing) { return }
  agency_id = filing.agency_id()
  if @owner_of(agency_id) is some(owner) and owner != filing.id { return }

  edit known = @entries.get(filing.id) else {
    @entries[copy filing.id] = Entry { filing }
    return
  }

  if known.stage is :rejected {
    @superseded[(copy filing.id, known.filing.attempt)] = known
    @aliases[agency_id] = filing.id
    known = Entry { filing, version: known.version + 1 }
  } else {
    if known.filing != filing { known.replaced.push(known.filing) }
    (known.filing, known.stage, known.version) = (filing, :waiting, known.version + 1)
  }
}

fn Ledger.dispatch(edit self, id: Str) {
  edit entry = @entries.get(id) else panic("a batch has only known returns")
  if entry.stage is :waiting { (entry.stage, entry.batch) = (:unconfirmed, @batch_count) }
}

// A verdict can overtake the confirmation, and then it stands.
fn Ledger.confirm(edit self, id: Str) {
  edit entry = @entries.get(id) else panic("a batch has only known returns")
  if entry.stage is :unconfirmed { entry.stage = :awaiting }
}

// A trial that was never filed shows nothing about a fault, so it's struck from its hold.
fn Ledger.mark_turned_away(edit self, id: Str, status: u16) {
  edit entry = @entries.get(id) else panic("a batch has only known returns")
  if entry.stage is not :unconfirmed { return }

  entry.stage = :undeliverable(:answered(status))
  attempt = entry.filing.attempt
  for edit hold in @holds {
    hold.trials.retain(trial => trial.id != id or trial.attempt != attempt)
  }
}

fn Ledger.mark_id_in_use(edit self, id: Str) {
  edit entry = @entries.get(id) else panic("only a known return is undeliverable")
  if entry.stage is :waiting { entry.stage = :undeliverable(:id_in_use) }
}

fn Ledger.withdraw(edit self, id: Str) {
  edit entry = @entries.get(id) else panic("only a known return is withdrawn")
  if entry.stage.is_withdrawable() { entry.stage = :withdrawn(entry.stage is :rejected) }
}

// The feed may repeat a verdict, or have one for a return that someone else sent. Neither counts.
// Older journals have returns that were sent after that, so this only notes that the id is used.
fn Ledger.hear(edit self, verdict: Verdict, at: Moment) {
  if not @has_left_as(verdict.id) { _ = @used_ids.add(verdict.id) }

  id = @owner_of(verdict.id) else return
  edit entry = @entries.get(id) else panic("an id at the agency belongs to a known return")
  if entry.filing.agency_id() != verdict.id { return }  // It's about an earlier attempt.
  if entry.stage is not :unconfirmed | :awaiting { return }

  entry.stage = if verdict.accepted { :accepted } else { :rejected }
  entry.reason = verdict.reason
  @outcomes.push(Outcome {
    id,
    attempt: entry.filing.attempt,
    features: entry.filing.features,
    is_rejected: not verdict.accepted,
    reason: verdict.reason,
    batch: entry.batch,
    heard_at: at,
  })
}

fn Ledger.start_hold(edit self, take grounds: Grounds, at: Moment) {
  @holds.push(Hold { grounds, started_at: at, verdicts_known: @outcomes.size })
}

// The rest of this file defines the terms in the claims of `Ledger` and `apply`.

pub spec fn leads_to(aliases: Map<Text, Text>, agency_id: Str, id: Str) -> Bool {
  if aliases.get(agency_id) is some(owner) { owner == id } else { agency_id == id }
}

// This attempt's id at the agency is another return's.
pub spec fn Ledger.gives_to_another(self, filing: Return) -> Bool {
  name = filing.name_at_agency()
  if @aliases.get(name) is some(owner) {
    owner != filing.id
  } else {
    name != filing.id and @entries.has(name)
  }
}

pub spec fn Ledger.has_sent(self, agency_id: Str) -> Bool {
  any _, entry in @entries {
    entry.batch > 0 and entry.filing.name_at_agency() == agency_id
  }
}

pub spec fn Ledger.would_be_ignored(self, entry: Entry) -> Bool {
  entry.stage is :waiting and @used_ids.has(entry.filing.name_at_agency())
}

// Which attempt a return may have next, if `latest` is the one that it has now.
pub spec fn comes_after(latest: Entry?, filing: Return) -> Bool {
  was = latest else return filing.attempt == 1
  match was.stage {
    :waiting | :undeliverable(_) => filing.attempt == was.filing.attempt
    :rejected => filing.attempt == was.filing.attempt + 1
    :unconfirmed | :awaiting | :accepted | :withdrawn(_) => false
  }
}

// Each attempt that's in turn is kept, and waits to be sent, unless its id at the agency is another
// return's. The other returns are untouched.
pub spec fn has_received(earlier: Ledger, later: Ledger, filings: [Return]) -> Bool {
  (every filing in filings {
    if comes_after(earlier.entries.get(filing.id), filing) {
      (later.entries.get(filing.id) is some(entry) and is_taken_from(filings, entry, earlier))
        or later.gives_to_another(filing)
    }
  })
    and every id, entry in later.entries {
      earlier.entries.get(id) == entry or is_taken_from(filings, entry, earlier)
    }
}

pub spec fn is_taken_from(filings: [Return], entry: Entry, earlier: Ledger) -> Bool {
  entry.stage is :waiting
    and filings.has(entry.filing)
    and comes_after(earlier.entries.get(entry.filing.id), entry.filing)
}

pub spec fn Entry.after_leaving(self, is_in_batch: Bool, batch: Size) -> Entry {
  if is_in_batch and @stage is :waiting {
    Entry { ..self, stage: :unconfirmed, batch }
  } else {
    self
  }
}

pub spec fn Entry.after_confirmation(self, ids: [Id]) -> Entry {
  if @stage is :unconfirmed and ids.has(@filing.id) {
    Entry { ..self, stage: :awaiting }
  } else {
    self
  }
}

pub spec fn Entry.after_marking_in_use(self, ids: [Id]) -> Entry {
  if @stage is :waiting and ids.has(@filing.id) {
    Entry { ..self, stage: :undeliverable(:id_in_use) }
  } else {
    self
  }
}

pub spec fn Entry.after_withdrawal(self) -> Entry {
  match @stage {
    :waiting | :undeliverable(_) => Entry { ..self, stage: :withdrawn(false) }
    :rejected => Entry { ..self, stage: :withdrawn(true) }
    :unconfirmed | :awaiting | :accepted | :withdrawn(_) => self
  }
}

// If the attempt is out, the first verdict that names it decides.
pub spec fn Entry.after_verdicts(self, verdicts: [Verdict]) -> Entry {
  if @stage is not :unconfirmed | :awaiting { return self }
  first = verdicts.find_where(verdict => verdict.id == @filing.name_at_agency()) else return self
  Entry {
    ..self,
    stage: if verdicts[first].accepted { :accepted } else { :rejected },
    reason: verdicts[first].reason,
  }
}

pub spec fn is_from(outcome: Outcome, filing: Return, verdicts: [Verdict], at: Moment) -> Bool {
  outcome.heard_at == at and any verdict in verdicts {
    verdict.id == filing.name_at_agency()
      and verdict.accepted != outcome.is_rejected
      and verdict.reason == outcome.reason
  }
}

pub spec fn new_trials(event: Event, hold: Int, entries: Map<Text, Entry>) -> [Trial] {
  if event is :dispatched(batch, at) { trials_for(hold, batch.trials, at, entries) } else { [] }
}

pub spec fn trials_for(
  hold: Int,
  picks: [TrialPick],
  at: Moment,
  entries: Map<Text, Entry>,
) -> [Trial] {
  picks.filter(pick => pick.hold == hold).map(pick => Trial {
    id: pick.id,
    attempt: entries.get(pick.id)?.filing.attempt else 1,
    sent_at: at,
  })
}
