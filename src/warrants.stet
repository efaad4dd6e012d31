// What it takes for the worker to record each kind of event. Only proofs use this: `Worker.record`
// requires it of every event, so the code that decides on one has to show that it holds.
import ./evidence { joint_evidence, unexplained }
import ./ledger { Event, Ledger }
import ./narrowing { is_inside, may_narrow }
import ./trials { have_passed }

pub spec fn is_warranted(books: Ledger, event: Event, window: Duration) -> Bool {
  match event {
    :hold_started(grounds, at) => grounds.rest_on(unexplained(books, at - window))
      or (grounds.is_common_cause and grounds.rest_on(joint_evidence(books, at - window)))
      or any index, hold in books.holds {
        is_inside(grounds.pattern, hold)
          and grounds.rest_on(unexplained(books, at - window, ignoring: index))
      }
    :hold_narrowed(index, grounds, at) => {
      evidence = unexplained(books, at - window, ignoring: index)
      grounds.rest_on(evidence)
        and books.holds.get(index) is some(hold)
        and may_narrow(books, hold, grounds.pattern, evidence)
    }
    :hold_lifted(index, _) =>
      books.holds.get(index) is some(hold) and hold.status is :active and have_passed(books, hold)
    :received(filings) => every filing in filings {
      not (books.entries.get(filing.id) is some(known) and known.is_undone_by(filing))
    }
    :dispatched(_, _) => every _, entry in books.entries { not books.would_be_ignored(entry) }
    :found_in_use(ids) => every id in ids {
      books.entries.get(id) is some(entry) and books.would_be_ignored(entry)
    }
    :confirmed(_) | :turned_away_alone(_, _) | :heard(_, _) => true
    :withdrawn(id) => books.stage_of(id) is some(:waiting | :undeliverable(_) | :rejected)
  }
}
