# Reviews

## 2027-01-09, at 9735fea
I found one bug, of speed. Nothing that I tried broke a rule in NOTES.md, outside the gaps that it and
README.md already name. Those that could hurt a user are listed last.

### What I tried
All of it was on the built program, against an agency of my own.
- Two seasons of 2,500 returns with a fault, about 25 kills each, lost replies, 503s and 422s, while
  `refile` and `withdraw` ran. None was lost, accepted twice, withdrawn unasked or sent once withdrawn.
- Four workers started at once, 150 times. `report` and `withdraw` beside a journal that's being written.
  A journal that's replaced in use, cut short or a link, and kills while a 200 MB one is opened.
- Links, a pipe, odd names and 20,000 files in the inbox. Ids with control characters, dashes and `~2`.
  Deadlines in the years 0 and 9999, with nanoseconds, and on a leap second.
- Redirects, 401, 500, a refused connection, odd values of Retry-After, and an `AGENCY_URL` with a path.
- One fault that starts from 20 to 200 holds.

### Bug: starting many holds stalls the worker for a minute or more
**Input.** 20,000 returns in one file. Return i, from 0, has `form:1040`, one of four regions and
`office:N`, where N is i mod 1,000. The agency rejects every return of each fifth office, as if 200
licences had lapsed, and accepts the rest. Run with `--batch-size 1000 --batch-every 100ms --poll-every 1s`.
Once all are sent, the feed gives their verdicts in pages of 1,000. Meanwhile, keep putting a file of
one return in the inbox, each as soon as the last is taken.

**Right answer.** The 200 holds start within seconds, and each file is taken in about two, as usual. The
spec is for the seasonal peak, and a burst of rejections is when warnings and withdrawals matter most.

**What it did.** The holds were right, but the worker computed for 96 s, and a return that was due in an
hour waited 83 s in the inbox. With the offices drawn at random, it took 152 s. Fewer holds are far quicker:

| Offices at fault | Time to hear the verdicts | Longest wait in the inbox |
|-|-|-|
| 50 | 5 s | 3 s |
| 100 | 16 s | 12 s |
| 200 | 96 s | 83 s |

### For the owner to decide
Each of these follows a written rule, and I saw each happen. The worst is first.
1. **Submitting a file again undoes a correction.** `peak` had R-1, and `fix` corrected it while it was
   queued. A line was added to `peak`, and the worker said `done/peak changed after it was read, so submit
   it again`. I did, and R-1 was filed with its old, wrong document. The only sign was `R-1 is replaced by
   its new version`, with no `ATTENTION`. Should going back to an earlier version be refused, or flagged?
2. **A return can't be withdrawn while the agency is unreachable,** which is when you'd file on paper. Every
   connection was refused, and the worker said `it wasn't sent`. But `withdraw` said `it's being sent`, and
   R-1 was filed when the agency came back. This affects one batch, of the returns that are due first.
3. **A verdict that never comes raises no warning.** I used a new folder, as README.md advises for a new
   season, and an id that the agency had from the last. It ignored the repeat, so the new return was never
   filed. It stayed `awaiting` with an hour to go, and `report` exited with 0.
4. **One return that always gets a 500 stops all the others.** None of 201 was filed, and the 50 in its batch
   count as being sent, so `withdraw` refuses them, and the culprit too. The worker does say that it can't send.
5. **A rejected return that's nearly due is warned about only if it's a casualty.** With a lone rejection
   due in an hour, `report` exited with 0. And when the agency put each return's id in its reason, a hold
   with 20 rejections had `1 rejected return to refile`, and `refile --hold 1` submitted just that one.
6. **A withdrawal is undone if the journal's last line is spoiled later.** After `R-1 is withdrawn`, I cut one
   byte off the journal. The next worker said `dropped 30 bytes of an unfinished record`, with no
   `ATTENTION`, and sent R-1.
7. **A return can go after `asked to withdraw R-1`.** I asked just under a second before a batch, and it left
   in that batch. The worker then said that it couldn't be withdrawn.
8. **An undeliverable return may have been filed,** if the agency breaks its interface. It filed R-1 but
   answered 504, and then answered the repeat with 422. R-1's acceptance was ignored, and it could be withdrawn.
9. **`report` doesn't look in the inbox.** With the worker stopped and an overdue return there, it exited with 0.
