// Decides how the holds should change in the light of the verdicts.
import ./causes { common_grounds }
import ./evidence { unexplained }
import ./grounds { find_grounds }
import ./ledger { Event, Ledger }
import ./narrowing { first_to_narrow, narrowing }
import ./trials { have_passed }
import ./warrants { is_warranted }

// Returns one change at a time, since each alters the evidence for the next. Verdicts that were
// heard more than `window` ago start no hold.
pub fn next_change(books: Ledger, now: Moment, window: Duration) -> Event? {
  claim if result is some(change) {
    is_warranted(books, change, window)
      and change is :hold_started(_, at) | :hold_narrowed(_, _, at) | :hold_lifted(_, at)
      and at == now
  }

  claim if (any hold in books.holds { hold.status is :active and have_passed(books, hold) }) {
    result is some(:hold_lifted(_, _))
  }

  passed = books.holds.find_where(hold => hold.status is :active and have_passed(books, hold))
  if passed is some(index) { return :hold_lifted(index, now) }

  if common_grounds(books, now - window) is some(grounds) { return :hold_started(grounds, now) }

  if first_to_narrow(books, now - window) is some(index) {
    return narrowing(books, index, now, window) else panic("both look at the same evidence")
  }

  :hold_started(try find_grounds(unexplained(books, now - window)), now)
}
