# Notes

## Rules that must always hold
1. My return is held only if it has every feature named in an active hold.
2. A held return goes to the agency only as an occasional trial.
3. A return that still awaits its verdict counts as neither accepted nor rejected.
4. If my return is held and its deadline is near, a person is told.
5. A hold is lifted only once its trials pass, and then the earliest deadlines go first.
6. No return is lost, and no attempt is sent again once the agency has confirmed it, whatever crashes.
7. The counts that are reported with a hold are the true counts.
8. A return that the agency won't take never keeps another from being filed, and is never dropped
   without a person being told.
9. If a worker has taken my return in, and it's within two hours of its deadline and isn't with the
   agency, `report` says so and exits with 3, unless it's withdrawn, or held, when rule 4 applies.
10. My return never has two attempts that aren't rejected, so it's never accepted twice, whatever
    crashes or is submitted twice.
11. Refiling and withdrawing leave each earlier verdict, and each trial that it decided, as it was.
12. Nothing is refiled unasked, and `refile` never replaces a correction of mine, even one that's still
    in the inbox.
13. Once the worker says that my return is withdrawn, it's never sent, whatever crashes or is submitted.
14. A return is withdrawn only if I asked for that.
15. A correction is never undone by submitting an older line again.
16. My return is never sent under an id that the worker knows was already used elsewhere.

## Other rules
- A feature or pair is held when at least 5 matching returns were rejected, their rejection rate is
  at least 25 points above the others', and chance is a very unlikely cause. A single feature is
  preferred, unless a pair is clearly better.
- The evidence is the latest 8,192 verdicts that were heard within `--window`. Those that match an
  active hold are *explained*, and so are those that match a lifted one and were sent before the lift.
  They're left out.
- A hold's counts are those from when it started, over the stretch of verdicts that showed it best.
  That's the latest 64 of the evidence, or 128, or 256 and so on, or all of it. For a common cause,
  it's the run.
- Common causes have evidence of their own. It also has the verdicts that active holds explain, if
  they were heard before each of those holds started.
- A feature or pair has a *run* if, going back through that evidence over at least 64 verdicts, its returns
  have rejections under 4 different holds, and at most a fifth of them were accepted outside a hold. A
  rejection counts for the newest hold that it matches, whatever its reason.
- A feature is typical of a hold if three quarters of its rejected returns had it. Whenever a hold starts,
  the worker tries the features that are typical of it and of 3 other active holds, alone and in pairs. One
  that has a run, and meets the usual thresholds over it, is a common cause. Its hold is never narrowed, and
  the earlier ones stay until their own trials pass.
- A hold on one feature is narrowed to a pair when that explains more, and the latest verdicts on
  the returns that it would free are as many acceptances as a lift needs. A hold is never widened:
  a wider one starts beside it.
- An acceptance doesn't count for that if its return left before a matching rejection that was known
  when the hold started. If that leaves too few, the pair gets a hold beside the wider one, which
  stays until its own trials pass. Either way, the wider hold explains none of the pair's evidence.
- A lift takes 3 accepted trials in a row, or more if the fault lets some returns through, such as
  7 if it rejects half. A trial that awaits its verdict leaves a gap in the row until it's decided.
- Trials pause while as many await a verdict as a lift needs, not counting any that are over a day old.
- A trial is preferably a return that no other hold stops, then one that's most like the rejected
  returns, and then the one with the latest deadline. A hold with nothing to try stays active.
- No trial tests whether a hold is too wide. So if the first rejections of a fault in a pair point to
  one feature, and later verdicts don't favor the pair, all returns with that feature wait for the repair.
- A held return stays held at its deadline, until a person acts or the hold is lifted.
- If no feature or pair sets the rejected returns apart, nothing is held and sending goes on, even
  when everything is rejected. But if they arrive office by office, each office may still get a hold.
- If at least 20 of the latest 200 unexplained verdicts are rejections, and that's a quarter or more
  of them, the worker says so, at most once an hour. It looks on starting and whenever verdicts come.
  It also says so if all returns together have a run, and then gives that run's counts.
- The count of returns that aren't with the agency names the earliest deadline, and a tie goes to the
  first to arrive. A trial counts while it's being sent. Nobody is warned of a verdict that never comes.
- When a warning was last given isn't saved, so a restart can repeat one early, but can't swallow one.
- The agency's interface is the one in README.md. It takes each return's id once, which is what makes
  it safe to repeat a call whose reply was lost.
- Returns with the same deadline go in order of arrival. An overdue return is still sent.
- A batch that's answered with 400, 413 or 422 is halved, and each half goes at once, the earlier
  deadlines first, and is halved again if need be. Its returns count as being sent meanwhile, so a new
  hold doesn't stop them. A restart begins again with all that are left.
- An undeliverable return is neither accepted nor rejected, and a verdict on it is ignored. If it went
  as a trial, it counts as none, so the next batch may have another. The worker names it again at
  each start. Once it's submitted again, it has its old place in the order of arrival.
- Any other failed call leaves its batch in doubt, even a refused connection.
- A batch whose delivery is in doubt is repeated until the agency confirms it, before any other, and
  even if a hold has started since. Its returns count as being sent, and not as held. One that
  has had its verdict is left out of the repeat.
- A batch gets three quick tries. Then, if any of it is still in doubt, a person is told, and it
  waits for the next batch's turn.
- A batch that's answered with a Retry-After has used one of those tries. The inbox, verdicts and
  warnings go on during the wait, and a restart forgets it. A Retry-After that's a date, or that comes
  from the feed, delays no return.
- On starting, the worker reads its inbox and asks for verdicts before it sends. If it can't get
  verdicts, then or later, or hasn't reached the feed's end in 5 minutes, it says so and sends anyway.
  Until the feed has ended or failed once, it gets three quick tries, whatever its Retry-After says.
- The first verdict on an attempt stands, and is evidence once, with that attempt's features. One for
  an attempt that this worker didn't send decides nothing, and only shows that its id is used.
- Each time a batch is due, every unsent return with a used id becomes undeliverable, even if it's held
  or wouldn't have been in that batch. One that's already being sent is repeated as usual.
- A page of verdicts that doesn't move the feed forward is ignored, and reported as a failing feed.
- An inbox file is read once it has stayed the same for a second. Names that begin with a dot, or
  end in `~` or `.tmp`, are left alone. A file's good lines are taken even if others are refused.
- A file that changes after it was read isn't read again unasked. The warning has the name that it was
  put away under, which is numbered if its own was taken. Moving or removing it is no change.
- A folder in the inbox is refused. If it's read-only, it's reported and left where it is.
- Files that are ready together are read in the order they were last written, and then by name.
- Submitting the latest attempt again does nothing, unless it's undeliverable. A new version of it
  replaces an unsent or undeliverable one, and is refused for any other.
- Lines are the same version if all their fields have the same values, `send_anyway` included, however
  they're spaced. One that's refused for going back still counts as its file's line for that attempt.
- A line for an earlier attempt is unchanged if it's the version that went, `send_anyway` included.
- A file may have lines for several attempts of a return, but a second line for the same one is refused.
- An id at the agency belongs to the first return that's taken with it, sent or not. So if I have a
  return named `R-1~2`, R-1 can't have a second attempt, and needs a new id.
- `refile` and `report` don't look in the inbox. So a return counts as rejected, and `refile` submits
  and counts it again, until a worker has taken its next attempt.
- `refile` writes one file, whose name begins with `brake-refile-`. In a file with such a name, a line
  for an attempt that the worker already has does nothing, even if it differs.
- Once that file is ready, it waits in reading/ for the files that are then being written in the inbox,
  however long they take, and is read after them. It doesn't wait for one with a temporary name.
- A correction that comes later replaces the refiled attempt only if that hasn't been sent.
- A narrowed hold is never lifted, so any later rejection with its feature and its reason is its casualty,
  even after the pair's hold is lifted. A casualty of both holds is counted in both warnings.
- The worker warns of a hold's casualties only if one is within its own `--warn-before`. On starting,
  it does so before it reads the inbox.
- `withdraw` takes a return's own id, and not one like `R-1~2`. It doesn't look in the inbox, so a return
  that's still there is unknown, and asking twice prints `asked to withdraw` twice.
- A request is one file, whose name begins with `brake-withdraw-`, and which has just `{"withdraw":"R-1"}`.
  Any other file is read as returns, whatever its name. A request moves to done/, or to refused/ if it's
  dropped.
- A request is for the return, whichever attempt is its latest when the worker takes it. One that was
  dropped isn't remembered, so if the return is then rejected, I have to ask again.
- The worker says nothing of a repeated request. If it crashes just after it saves a withdrawal, it may
  never print `R-1 is withdrawn`, but the return is, and `list` and `withdraw` say so.
- A withdrawn return's rejection is still evidence for a hold or a surge, and still a failed trial.
- A rejected return can be withdrawn while a call that has it is still under way. That call isn't broken
  off, but the agency already has that id, so it files nothing.
- A withdrawn return keeps its ids at the agency. A line from `refile --print` counts as my own, so it's
  refused if its return has been withdrawn since, unless the worker already had that very line.
- A spoiled last line of the journal is dropped, with a message, as a crash's unfinished record. Any
  other damage stops every command, and the journal is left as it is.
- So if a disk spoils the last line later, its event is lost. If it took returns in or withdrew one,
  that file has to be submitted again from done/.
- On starting, the worker replaces the journal with a new copy, since a sync that failed in an earlier
  run may have left records that aren't on the disk. So it needs room for that copy.
