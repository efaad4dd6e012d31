import random
import ./ledger { Ledger, Page, Verdict }
import ./review { next_change }
import ./samples { send, start }

// Each round's returns have a fault of their own, so that holds start on the wrong feature, overlap
// and are lifted.
test "the quick look finds the hold that asking about each in turn would narrow" (seed: Int) {
  var rng = random.new(seed), books = Ledger.new()
  for round in 0..8 {
    now = start + 5h * round
    (fault, absent) = (["f{rng.below(3)}", "f{rng.below(5)}"], "f{rng.below(5)}")
    var verdicts = List<Verdict>()
    for _ in 0..rng.below(80) {
      features = List.filled_by(5, i => "f{i}").filter(one => one != absent and rng.below(2) == 0)
      accepted = not fault.all(one => features.has(one)) and rng.below(30) > 0
      verdicts += send(edit books, 1, features.join(" ")).map(id => Verdict { id, accepted })
    }

    books.apply(:heard(Page { verdicts, next: round + 1 }, now))
    loop {
      plain = List.filled_by(books.holds.size, index => narrowing(books, index, now, 24h))
      expect first_to_narrow(books, now - 24h) == plain.find_where(change => change is not none)
      books.apply(next_change(books, now, 24h) else break)
    }

    index = rng.below(8)
    if books.holds.get(index)?.status == :active { books.apply(:hold_lifted(index, now)) }
  }
}
