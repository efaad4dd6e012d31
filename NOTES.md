# Notes

## Rules that must always hold
1. My return is held only if it has every feature named in an active hold, and then it goes to the agency
   only as an occasional trial.
2. A hold is lifted only once its trials pass, and then the earliest deadlines go first.
3. A return that still awaits its verdict counts as neither accepted nor rejected. The first verdict on an
   attempt stands, as evidence and as a trial's result, even once the return is refiled or withdrawn.
4. The counts that are reported with a hold are the true counts.
5. If my return is held and its deadline is near, a person is told. If it isn't held or withdrawn, but a
   worker has taken it in, and it's within two hours of its deadline and isn't with the agency, `report`
   says so and exits with 3.
6. No return is lost, and no attempt is sent again once the agency has confirmed it, whatever crashes.
7. My return never has two attempts that aren't rejected, so it's never accepted twice, whatever
   crashes or is submitted twice.
8. A return that the agency won't take never keeps another from being filed, and is never dropped
   without a person being told.
9. My return is never sent under an id that the worker knows was already used elsewhere.
10. Nothing is refiled or withdrawn unless I ask for that.
11. A correction of mine is never undone by an older line that's submitted again, or by `refile`, even
    while the correction is still in the inbox.
12. Once the worker says that my return is withdrawn, it's never sent, whatever crashes or is submitted.

## Other rules
These are the rules that neither SPEC.md nor README.md gives.

**Starting a hold**
- The evidence is the latest 8,192 verdicts that were heard within `--window`, less those that a hold
  *explains*. A hold explains a verdict that matches it if it's active, or was lifted after that return left.
- A feature or pair is held when at least 5 matching returns were rejected, their rejection rate is
  at least 25 points above the others', and chance is a very unlikely cause. A single feature is
  preferred, unless a pair is clearly better.
- A hold's counts are over the stretch of verdicts that showed it best. That's the latest 64 of the evidence,
  or 128, or 256 and so on, or all of it. For a common cause, it's the run.

**Common causes and surges**
- Common causes have evidence of their own. It also has the verdicts that active holds explain, if
  they were heard before each of those holds started.
- A feature or pair has a *run* if, going back through that evidence over at least 64 verdicts, its returns
  have rejections under 4 different holds, and at most a fifth of them were accepted outside a hold. A
  rejection counts for the newest hold that it matches, whatever its reason.
- A feature is typical of a hold if three quarters of its rejected returns had it. Whenever a hold starts,
  the worker tries the features that are typical of it and of 3 other active holds, alone and in pairs. One
  that has a run, and meets the usual thresholds over it, is a common cause. Its hold is never narrowed, and
  the earlier ones stay until their own trials pass.
- There's a surge if at least 20 of the latest 200 unexplained verdicts are rejections, and that's a quarter
  or more of them. There's also one if all returns together have a run, and then the warning has that run's
  counts. The worker looks on starting and whenever verdicts come.

**Narrowing**
- A hold on one feature is narrowed when a pair explains more, and README.md's condition on acceptances is
  met. If it's met only by counting the acceptances that it leaves out, the pair gets a hold beside the wider
  one, which stays until its own trials pass. Either way, the pair's evidence has the verdicts that only the
  wider hold explains.
- A hold is never widened: a wider one starts beside it.
- A narrowed hold is never lifted, so any later rejection with its feature and its reason is its casualty,
  even after the pair's hold is lifted. A casualty of both holds is counted in both warnings.

**Trials**
- A lift takes more than 3 accepted trials if the fault lets some returns through, such as 7 if it rejects
  half. A trial that awaits its verdict leaves a gap in the row until it's decided.
- Trials pause while as many await a verdict as a lift needs, not counting any that are over a day old.
- A trial is preferably a return that no other hold stops, then one that's most like the rejected
  returns, and then the one with the latest deadline. A hold with nothing to try stays active.

**Sending**
- On starting, the worker waits for the feed's end before it sends. If it can't get verdicts, then or later,
  or hasn't reached the end in 5 minutes, it says so and sends anyway. Until the feed has ended or failed
  once, it gets three quick tries, whatever its Retry-After says.
- An overdue return is sent like any other.
- A batch that's answered with 400, 413 or 422 is halved, and each half goes at once, the earlier
  deadlines first, and is halved again if need be. A restart begins again with all that are left.
- A return counts as being sent, and not as held, while its batch is being split or is in doubt. One that
  has had its verdict meanwhile is left out of the next call.
- A batch in doubt gets three quick tries, and an answer with a Retry-After uses one of them. Then, if any
  of it is still in doubt, a person is told, and it waits for the next batch's turn.
- The inbox, verdicts and warnings go on during a Retry-After, and a restart forgets it. One that's a date,
  or that comes from the feed, delays no return.
- A verdict on an undeliverable return is ignored. Once that return is submitted again, it has its old
  place in the order of arrival.
- Each time a batch is due, every unsent return with a used id becomes undeliverable, even if it's held
  or wouldn't have been in that batch.
- A page of verdicts that doesn't move the feed forward is ignored, and reported as a failing feed.

**Warnings**
- When a warning was last given isn't saved, so a restart can repeat one early, but can't swallow one.
- On starting, the worker names each undeliverable return again, and warns of casualties, before it reads
  the inbox.

**The inbox**
- Names that begin with a dot, or end in `~`, are left alone like those that end in `.tmp`.
- Files that are ready together are read in the order they were last written, and then by name. A file's
  good lines are taken even if others are refused.
- A file is numbered as it's put away if its name is taken there, and a warning that it has changed gives
  that name. Moving or removing it is no change.
- A folder in the inbox is refused. If it's read-only, it's reported and left where it is.
- Lines are the same version if all their fields have the same values, `send_anyway` included, however
  they're spaced. A line for an earlier attempt is unchanged if it's the version that went.
- A file may have lines for several attempts of a return, but a second line for the same one is refused,
  even if the first was refused for going back.
- An id at the agency belongs for good to the first return that's taken with it, even one that's unsent or
  withdrawn. So if I have a return named `R-1~2`, R-1 can't have a second attempt, and needs a new id.

**Refiling**
- `refile` writes one file, whose name begins with `brake-refile-`. In a file with such a name, a line
  for an attempt that the worker already has does nothing, even if it differs. A line from `refile --print`
  counts as my own.
- Once that file is ready, it waits in reading/ for the files that are then being written in the inbox,
  however long they take, and is read after them. A correction that comes later replaces the refiled attempt
  only if that hasn't been sent.

**Withdrawing**
- `withdraw` takes a return's own id, and not one like `R-1~2`. The request is for whichever attempt is the
  latest when the worker takes it.
- A request is one file, whose name begins with `brake-withdraw-`, and which has just `{"withdraw":"R-1"}`.
  Any other file is read as returns, whatever its name.
- A request moves to done/, or to refused/ if it's dropped. One that was dropped isn't remembered, so if the
  return is then rejected, I have to ask again.
- Asking twice prints `asked to withdraw` twice, and the worker says nothing of the repeat. If it crashes
  just after it saves a withdrawal, it may never print `R-1 is withdrawn`, but `list` and `withdraw` say so.
- A rejected return can be withdrawn while a call that has it is still under way. That call isn't broken
  off, but the agency already has that id, so it files nothing.

**The journal**
- Any damage but a spoiled last line stops every command, and the journal is left as it is.
