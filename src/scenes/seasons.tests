// Seasons that a scene can start from, as journals.
import ./spelling {
  Grounds, confirmed_all, counts, dispatched, dispatched_trial, heard, hold_started, received,
  saved, write_journal,
}

pub const with_form_x = "form:1040 form:X"

// Hold 1 is on form:X, and has been lifted. Its casualties are B1 to B5 and the trial T1. O and M
// had other reasons, N lacks the form, L left after the lift, and W awaits its verdict.
pub fn write_lifted_season(first_year: Int) {
  schema: Text = "E42 bad schema"
  good = List.filled_by(24, i => "G{i + 1}")
  sent = good + ["B1", "B2", "B3", "B4", "B5", "O", "W", "N"]
  var events: List<Text> = [
    received(
      [
        saved("B1", first_year + 2, with_form_x),
        saved("B5", first_year, with_form_x),
        saved("B2", first_year, with_form_x, send_anyway: true),
        saved("B3", 2090, with_form_x),
        saved("B4", first_year + 1, with_form_x),
        saved("O", first_year, with_form_x),
        saved("W", first_year, with_form_x),
        saved("N", first_year + 1),
      ] + good.map(id => saved(id, first_year))
    ),
    dispatched(sent),
    confirmed_all(sent),
    heard(["B1", "B2", "B3", "B4", "B5", "N"].map(id => (copy id, schema))),
    heard([("O", "E07 bad name")]),
    heard(good.map(id => (copy id, copy ""))),
    hold_started(Grounds { counts: counts(6, 24, others_rejected: 1) }),
  ]
  for id in ["T1", "T2", "T3", "T4"] {
    events += [
      received([saved(id, first_year + 3, with_form_x)]),
      dispatched_trial(id),
      confirmed_all([id]),
      heard([(id, if id == "T1" { schema } else { "" })]),
    ]
  }

  write_journal(
    events + [
      `{"hold_lifted":[0,"2019-04-01T13:00:00.000Z"]}`,
      received([saved("L", first_year, with_form_x), saved("M", first_year + 4)]),
      dispatched(["L", "M"]),
      confirmed_all(["L", "M"]),
      heard([("L", schema), ("M", "E420 no signature")]),
    ]
  )
}

// Hold 1 is on form:X. B1 to B6 are rejected, G1 to G24 are accepted, W awaits its verdict, U is
// undeliverable, H is held and overdue, and Q is queued.
pub fn season_of_every_state() -> List<Text> {
  (bad, good) = (List.filled_by(6, i => "B{i + 1}"), List.filled_by(24, i => "G{i + 1}"))
  sent = bad + good + ["W"]
  var filings =
    bad.map(id => saved(id, 2090, with_form_x)) + (good + ["W"]).map(id => saved(id, 2090))
  filings[1].send_anyway = true  // So no hold would keep B2 from going again.
  [
    received(filings),
    dispatched(sent),
    confirmed_all(sent),
    heard((bad + good).map(id => (copy id, if bad.has(id) { "E42 bad schema" } else { "" }))),
    hold_started(Grounds { counts: counts(6, 24) }),
    received([saved("U", 2090), saved("H", 2019, with_form_x)]),
    dispatched(["U"]),
    `{"set_aside":["U",422]}`,
    received([saved("Q", 2090)]),
  ]
}
