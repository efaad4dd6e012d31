# Reviews

## 2027-01-09, at 9735fea
I found one bug, of speed. Nothing that I tried broke a rule in NOTES.md, outside the gaps that it and
README.md already name. Those that could hurt a user are listed last.

### What I tried
All of it was on the built program, against an agency of my own.
- Two seasons of 2,500 returns with a fault, about 25 kills each, lost replies, 503s and 422s, while
  `refile` and `withdraw` ran. None was lost, accepted twice, withdrawn unasked or sent once withdrawn.
- Four workers started at once, 150 times. `report` and `withdraw` beside a journal that's being written.
  A journal that's replaced in use, cut short or a link, and kills while a 200 MB one is opened.
- Links, a pipe, odd names and 20,000 files in the inbox. Ids with control characters, dashes and `~2`.
  Deadlines in the years 0 and 9999, with nanoseconds, and on a leap second.
- Redirects, 401, 500, a refused connection, odd values of Retry-After, and an `AGENCY_URL` with a path.
- One fault that starts from 20 to 200 holds.

### Bug: starting many holds stalls the worker for a minute or more
**Input.** 20,000 returns in one file. Return i, from 0, has `form:1040`, one of four regions and
`office:N`, where N is i mod 1,000. The agency rejects every return of each fifth office, as if 200
licences had lapsed, and accepts the rest. Run with `--batch-size 1000 --batch-every 100ms --poll-every 1s`.
Once all are sent, the feed gives their verdicts in pages of 1,000. Meanwhile, keep putting a file of
one return in the inbox, each as soon as the last is taken.

**Right answer.** The 200 holds start within seconds, and each file is taken in about two, as usual. The
spec is for the seasonal peak, and a burst of rejections is when warnings and withdrawals matter most.

**What it did.** The holds were right, but the worker computed for 96 s, and a return that was due in an
hour waited 83 s in the inbox. With the offices drawn at random, it took 152 s. Fewer holds are far quicker:

| Offices at fault | Time to hear the verdicts | Longest wait in the inbox |
|-|-|-|
| 50 | 5 s | 3 s |
| 100 | 16 s | 12 s |
| 200 | 96 s | 83 s |

### For the owner to decide
Each of these follows a written rule, and I saw each happen. The worst is first.
1. **Submitting a file again undoes a correction.** `peak` had R-1, and `fix` corrected it while it was
   queued. A line was added to `peak`, and the worker said `done/peak changed after it was read, so submit
   it again`. I did, and R-1 was filed with its old, wrong document. The only sign was `R-1 is replaced by
   its new version`, with no `ATTENTION`. Should going back to an earlier version be refused, or flagged?
2. **A return can't be withdrawn while the agency is unreachable,** which is when you'd file on paper. Every
   connection was refused, and the worker said `it wasn't sent`. But `withdraw` said `it's being sent`, and
   R-1 was filed when the agency came back. This affects one batch, of the returns that are due first.
3. **A verdict that never comes raises no warning.** I used a new folder, as README.md advises for a new
   season, and an id that the agency had from the last. It ignored the repeat, so the new return was never
   filed. It stayed `awaiting` with an hour to go, and `report` exited with 0.
4. **One return that always gets a 500 stops all the others.** None of 201 was filed, and the 50 in its batch
   count as being sent, so `withdraw` refuses them, and the culprit too. The worker does say that it can't send.
5. **A rejected return that's nearly due is warned about only if it's a casualty.** With a lone rejection
   due in an hour, `report` exited with 0. And when the agency put each return's id in its reason, a hold
   with 20 rejections had `1 rejected return to refile`, and `refile --hold 1` submitted just that one.
6. **A withdrawal is undone if the journal's last line is spoiled later.** After `R-1 is withdrawn`, I cut one
   byte off the journal. The next worker said `dropped 30 bytes of an unfinished record`, with no
   `ATTENTION`, and sent R-1.
7. **A return can go after `asked to withdraw R-1`.** I asked just under a second before a batch, and it left
   in that batch. The worker then said that it couldn't be withdrawn.
8. **An undeliverable return may have been filed,** if the agency breaks its interface. It filed R-1 but
   answered 504, and then answered the repeat with 422. R-1's acceptance was ignored, and it could be withdrawn.
9. **`report` doesn't look in the inbox.** With the worker stopped and an overdue return there, it exited with 0.

## 2027-01-09, at f294c37
A second review of the same code, which looks where the first didn't, and mostly at how a fault is found.
I found two bugs. The first defeats the brake on ordinary input, and the second is small.

### What I tried
All of it was on the built program, against an agency of my own.
- Returns that arrive grouped by office or by region, and the same ones shuffled.
- 16 faults in a feature or a pair, common and rare, that reject all or 60% of shuffled returns. Each
  was held. Two holds were wider than their fault, or had a pair beside them, as NOTES.md allows.
- Two seasons of 60,000 returns with no fault, and up to 32 features each. Each had one needless hold,
  which its trials lifted.
- A 413 that comes before the body is read, for documents of up to 40 MB. Replies with no length, reasons
  with half an emoji or in Latin-1, a feed that answers 503, and an agency that answers 400 to everything.
- Deadlines whose offset takes them out of the years 0 to 9999, huge values of the options, an inbox
  that's a link to another disk, and `report` and `withdraw` while the journal grew to 700 MB.

### Bug 1: a fault isn't stopped when returns arrive office by office
**Input.** 10,000 returns in one file, all due at `2027-04-15T23:59:59Z`. They come from 200 offices, 50
from each in turn. Return i, from 0, has `form:1040`, `office:N`, `region:R` and `edition:27.E`, where N is
i / 50 rounded down, R is N mod 4, and E is N mod 3. The agency accepts the first 2,000. After that it
rejects every return with `edition:27.2`, always with the same reason, and accepts the rest. Each verdict
takes a second. Run with `--batch-every 400ms --poll-every 200ms`, which is two polls to a batch, as by default.

**Right answer.** A hold on `edition:27.2` once a few offices have been rejected, which keeps back most of
its 2,650 returns. SPEC.md says that the worker "works out what newly rejected ones have in common" and
holds the returns that share it. Every one of these rejections has that edition, and none with it is
accepted any more. A shared deadline and an export that's sorted by office are both ordinary.

**What it did.** It sent all 2,650, and all were rejected. It started 53 holds, on `office:41`, `office:44`
and so on, each after that office's returns had gone, so none held anything. It never named the edition,
printed no `ATTENTION`, and `report` exited with 0. Each hold meets the thresholds in NOTES.md, taken alone.

| The same season, but | Holds | Rejected | Held |
|-|-|-|-|
| as above | 53, on offices | 2,650 | 0 |
| shuffled | 1, on the edition | 57 | 2,565 |
| with E as i mod 3, so that each office uses every edition | 160, on the edition and an office | 2,560 | 0 |
| with 200 returns to an office | 13, on offices | 1,950 | 650 |
| with 20 returns to an office | 99 on offices, and then the edition | 2,040 | 620 |
| with `--poll-every 2s`, so that five batches are heard at once | 2 on offices, and then the edition | 200 | 2,450 |
| with everything rejected after the first 2,000 | 160, on offices | 8,000 | 0 |

- In the last row, nobody was told, though 8,000 returns in a row were rejected. Shuffled, that season
  starts no hold, and gets `ATTENTION no feature or pair explains the latest verdicts`.
- It isn't down to the short periods. I ran the third row's fault for eight minutes with the default
  options, and each of the seven batches that had its verdicts started a hold of its own, which held nothing.
- The wrong holds also slow the recovery. After the repair, `refile --hold 1` chose just 50 returns.
  `refile --reason` chose all 2,650, and they were then held, until each of the 53 holds passes its trials.

### Bug 2: a Retry-After from the feed delays the first batch
**Input.** Start the worker with one return in the inbox, due in an hour. `GET /verdicts` always answers 503
with `Retry-After: 60`, and `POST /returns` works.

**Right answer.** The return goes in about a second, as it does with `Retry-After: 600`. NOTES.md says that
a Retry-After that comes from the feed "delays no return".

**What it did.** The return went after 120 s, and only then did the worker say that it couldn't get verdicts.
With `Retry-After: 20` it went after 40 s. I saw no wait longer than 120 s.

### For the owner to decide
Each of these follows a written rule, and I saw each happen. The worst is first.
1. **A return that was never filed can be shown as accepted.** This is a worse end to the first review's
   item 3. I used a new folder and an id that the agency had accepted last season, and the feed failed for
   the first three seconds. The worker sent anyway, the agency ignored the repeat, and last season's verdict
   was taken for this one's. `--until-done` ended with `1 accepted`.
2. **Trials that fail for another reason keep a repaired hold.** A hold on an edition also stopped 60
   returns with `form:4868`, which were due last, and which the agency rejects with a reason of their own.
   All 60 went as trials, one after another, before any other was tried. That form got no hold, and about
   970 good returns waited. At the default `--trial-every`, that's 15 hours. Should a trial that's rejected
   with another reason count against the hold, or change which return is tried next?
3. **Editing `fix.tmp` in the inbox, as README.md advises, can file the uncorrected return.** I edited it
   with `sed -i.bak`. The worker took `fix.tmp.bak` and sent the old document as attempt 2, which was
   rejected again. My correction was then refused, with an `ATTENTION`.
4. **An agency that answers 400 to everything empties the queue.** In three seconds, all of 500 returns
   were undeliverable, and `--until-done` exited with 0. Each was announced, but none goes until it's
   submitted again, and submitting the original file again undoes corrections (the first review's item 1).
