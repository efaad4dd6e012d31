# Rejection Pattern Brake

`brake` is for a tax preparer who sends thousands of returns to an invented filing agency, whose verdicts
come back much later. If something is wrong with one form, region or software edition, a great many returns
can be rejected before anyone notices. `brake` notices, and keeps back just the returns that would fail.

Its worker sends returns in batches, earliest deadline first. Each return lists its *features*, such as
`form:1040` or `region:north`. When rejections rise, the worker looks for the feature or pair of features that
explains them, and starts a *hold* on the returns that match. It sends an occasional one as a *trial*, and
lifts the hold once enough trials are accepted. You can then file the rejected returns again, under their own ids.

Read its [limits](#limits) before you rely on it. The last sections say [what's proved](#whats-proved) and
[what's only tested](#whats-only-tested).

## Try it
You need `stet` and Python 3. Run these commands in one shell, from the project's top folder. They take
about a minute, once the program is built.

**1. Start the demo's agency, and submit 3,000 returns.** For the first 20 seconds of sending, this agency
rejects every return from one edition in one region. It also rejects 3% of the others, as ordinary mistakes.
It stops by itself after ten minutes.

    python3 demo/agency.py &
    stet build -o tmp/brake
    mkdir -p -m 700 tmp/work tmp/work/inbox
    python3 demo/returns.py 3000 > tmp/work/inbox/peak.jsonl
    export AGENCY_URL=http://127.0.0.1:8400 AGENCY_TOKEN=demo

**2. Run the worker until every return has its verdict.** These options speed it up for the demo.

    tmp/brake run tmp/work --batch-every 200ms --poll-every 1s --trial-every 2s --until-done

It prints what it does. Within a few seconds it holds about 170 returns, and goes on sending the rest.
Once the agency is repaired, three trials in a row pass, and the held returns go too.

**3. See what happened.**

    tmp/brake report tmp/work

Your counts and times will differ a little from these.

    3,000 returns: 0 queued, 0 held, 0 being sent, 0 awaiting a verdict, 2825 accepted, 175 rejected

    hold 1 on edition:27.2 + region:north: lifted at 2027-01-09T10:53:09Z
      matching returns: 25 of 25 rejected (100%)
      other returns: 16 of 275 rejected (6%)
      commonest reason: E42 a schedule doesn't match its schema
      trials: 4 accepted, 8 rejected, 0 awaiting a verdict (it takes 3 accepted in a row)

    ATTENTION hold 1 has 71 rejected returns to refile, first R-1884 at 2027-01-10T10:52:40Z

The report exits with 3, which means that a person is needed. The fault rejected about 70 returns, which had
left before the hold started or went as its trials. These are the hold's *casualties*. Some are due within
48 hours, and nothing is refiled unless you ask.

**4. Refile the casualties, and run the worker again to send them.**

    tmp/brake refile tmp/work --hold 1
    tmp/brake run tmp/work --batch-every 200ms --poll-every 1s --until-done
    tmp/brake report tmp/work

The report now has no warning, and exits with 0. About 100 returns are still rejected, for ordinary mistakes
that you would [correct and file again](#filing-a-rejected-return-again).

**5. Stop the agency, and remove the demo's folder.**

    kill $!
    rm -r tmp/work

## Commands
| Command | What it does |
|-|-|
| `brake run FOLDER` | This is the worker. It prints what it does, and marks what needs a person with `ATTENTION`. Stop it at any time, and it carries on from there when it's run again. `--help` lists its options. |
| `brake report FOLDER` | It prints the totals, each hold with its counts, and then any [warnings](#warnings). It exits with 3 if there are any. |
| `brake list FOLDER` | It prints each return's state, and why it was rejected or is undeliverable, as a line of JSON. After the first attempt, the line ends with the attempt's number. |
| `brake refile FOLDER` | It submits the [next attempt](#filing-a-rejected-return-again) of the rejected returns that you choose. |
| `brake withdraw FOLDER ID` | It asks the worker to [withdraw](#withdrawing-a-return) one return for good, such as one that you file on paper. |

The last four need no agency settings, and work with or without a running worker. Any command exits with 2,
and does nothing, for a wrong option or setting, or an option that's given twice. It exits with 1 if it can't
use its folder or its output.

The worker keeps all that it knows in FOLDER, in a file called the *journal*.

## Submitting returns
Put files in FOLDER/inbox, with a return on each line. Write a file under a name that ends in `.tmp`,
and rename it when it's complete. It moves to done/, or to refused/ if any line was refused.

    {"id":"R-1","deadline":"2027-04-15T23:59:59Z","features":["form:1040","region:north"],"document":"…"}

A line needs all four of those fields. Its `document` may be `""`.

Until a return is sent, a changed line replaces it. But a line that equals one of that attempt's replaced
versions is refused, so that submitting an old file again can't undo a correction. To go back on purpose,
make some change to the line, such as to its document or the order of its features.

If the agency won't take a batch, its returns go again at once in smaller ones. A return that it won't
take alone is announced as *undeliverable*, and the rest go on. `--until-done` doesn't wait for it.
Submit its id again, changed or not, to make it an ordinary unsent return.

**Never reuse an id, even in another season or another folder.** The agency ignores a return whose id it
already has. If the feed of verdicts has shown one on an id before this folder ever sent it, the worker doesn't
send that attempt. It becomes undeliverable, because `the agency already has that id`, and does so again
if it's submitted again. Withdraw it, and if it hasn't been filed some other way, submit it under a new id.

## Holds
A held return stays held, even at its deadline, until its hold is lifted or you act. To free it, submit it
again with different features, or with `"send_anyway":true`. If you file it on paper, withdraw it.

Returns that arrive office by office can make one fault look like a fault in each office, so the first few
holds may be on offices. Four holds in a row point to a *common cause*. If their rejected returns share a
feature or pair that sets them apart, it gets a hold too.

If many returns are rejected and nothing sets them apart, the worker says `ATTENTION no feature or pair
explains the latest verdicts`. It goes on sending, even when everything is rejected, though returns that
arrive office by office may still get a hold for each office.

NOTES.md has the exact rules for starting, narrowing and lifting a hold.

## Warnings
`report` gives these warnings, in this order, and the worker gives them as it runs.

- Each undeliverable return is named.
- Each held return that's overdue or due within 48 hours (`--warn-before`) is named. The worker repeats
  that every hour, or at once if the return is replaced or its holds change.
- If one of a hold's casualties is overdue or due within `--warn-before`, they're all counted, whatever the
  hold's status. The worker does that at each start, and when that hold is lifted.
- The *urgent* returns are counted. A return is urgent if it's queued, being sent or undeliverable, and is
  overdue or due within 2 hours, whatever `--warn-before` is. The worker gives the count whenever it rises
  from zero, and then every hour while there are any.

## Filing a rejected return again
A return keeps its id until it's accepted. An inbox line may have `"attempt":N`, which is 1 if it's left out.

- A new return begins at 1. The next attempt, corrected or not, is taken only if the latest was rejected.
- A new version of the latest attempt replaces it only while it's unsent or undeliverable.
- An unchanged line for the latest attempt or an earlier one does nothing, unless that's undeliverable.
- Any other line is refused. So is one whose id at the agency belongs to another return: attempt 2 of
  R-1 goes there as `R-1~2`, and so on.

A new attempt is an ordinary unsent return, in its old place in the order of arrival. The totals and
`list` have each return once, as its latest attempt.

`brake refile FOLDER` submits the next attempt of each rejected return that meets all of these options that
you give, and it needs at least one.

| Option | Which returns it chooses |
|-|-|
| `--hold N` | The return is one of that hold's casualties: its latest attempt has all the hold's features, was rejected with exactly its commonest reason, and didn't leave after its lift. |
| `--reason TEXT` | The return's reason begins with TEXT. |
| `--id ID` | The return has that id. |

Each is as it last went, except that `send_anyway` is cleared. They wait in the inbox, safe from a crash,
until a worker takes them, and never replace a correction of yours, even one that's still in the inbox.
A file that still has its `.tmp` name doesn't count as submitted.

To correct them first, add `--print`, which submits nothing and prints the inbox lines, by deadline and then
by arrival. Edit them outside the inbox, and then submit them. After step 4 of the demo, that would be:

    tmp/brake refile tmp/work --reason E07 --print > tmp/fix
    ${EDITOR:-vi} tmp/fix
    cp tmp/fix tmp/work/inbox/fix.tmp
    mv tmp/work/inbox/fix.tmp tmp/work/inbox/fix

## Withdrawing a return
`brake withdraw FOLDER R-1` asks for a queued, held, undeliverable or rejected return to be withdrawn, and
prints `asked to withdraw R-1`, or `R-1 is already withdrawn`. For an unknown id or any other state, it
says why it can't, and exits with 2. Put `--` before an id that begins with a dash.

The request waits in the inbox, safe from a crash, until a worker takes it. **Before you file on paper, wait
for the worker to print `R-1 is withdrawn`,** or for `list` to show it. If it's too late, the worker drops the
request, and prints `ATTENTION R-1 can't be withdrawn` and why.

A withdrawn return is never held, sent, refiled or warned about, and `--until-done` doesn't wait for it.
`list` shows it as `withdrawn`, and the totals end in a count of them if there are any. If it was rejected,
that verdict still counts for holds, their trials and the warning of unexplained rejections.

This is final. A later inbox line for that id does nothing if it's unchanged or is in a file that `refile`
submitted, and is otherwise refused.

## The agency
Calls go to `AGENCY_URL`, with `AGENCY_TOKEN` as a bearer token.

- `POST /returns` takes `{"returns":[{"id","features","document"}]}`, and answers with a 2xx once it
  has them. It files each id once, and ignores repeats. An answer of 400, 413 or 422 means that the
  call filed nothing, and a return that gets one alone has never been filed. After a 429 or 503
  with a `Retry-After` in seconds, no returns go until that time has passed, or 15 minutes if that's less.
- `GET /verdicts?after=N` gives `{"verdicts":[{"id","accepted","reason"}],"next":M}`. The feed starts at
  0, and the next page is after M. At its end there are no verdicts, and M is N. A `reason` is
  a string, is null or is left out, and a page is at most 16 MB. Any other page is a failure of the feed.

## Limits
**Finding a fault**
- Returns that await a verdict aren't counted. So rejections that come much sooner than acceptances can
  start a needless hold, which lasts until its trials pass. Once in a while, chance can start one too.
- If returns arrive office by office, a fault's returns keep going until the fourth hold starts. With 50 to
  an office, that's about 200 rejections, and with larger offices it's more. And four offices in a row that
  each have their own fault get what they share held too, until its trials pass.
- No trial tests whether a hold is too wide. So if the first rejections of a fault in a pair point to one
  feature, and later verdicts don't favor the pair, all returns with that feature wait for the repair.
- A trial that's rejected counts against its hold, whatever the reason. So trials that are rejected for
  another reason keep a hold whose fault has been repaired.

**When the agency fails**
- A batch is *in doubt* if its call fails in any way but an answer of 400, 413 or 422, and it's repeated
  before any other. So one return that always gets a 500 stops all the others.
- No return in a batch that's in doubt can be withdrawn, even if the connection was refused.
- An agency that answers 400 to everything makes every return undeliverable, and none goes until you submit
  it again. An agency that breaks its interface may have filed a return that's shown as undeliverable.

**Ids that were used before**
- A feed that hasn't been read can't show that an id is used, and a failing feed doesn't stop sending. A
  return that goes meanwhile is never filed, and the old verdict is taken for its own.
- An id doesn't count as used if its verdict comes after this folder sent it, even if the agency turned that
  call away. If you submit that return again, it goes, and may await a verdict that never comes.
- The program can't know of a return that you refiled under a new id. The old id stays rejected, so it's
  still warned about, and `refile` would file it again, which could have it accepted under both. So withdraw
  the old id.

**What nobody is warned of**
- Nobody is warned of a verdict that never comes.
- Nobody is warned of a nearly due rejection that's no casualty. If the agency's reason differs for each
  return, a hold has hardly any casualties, so use `refile --reason` with the start that the reasons share.
- `report`, `refile` and `withdraw` don't look in the inbox. So a new return that's still there is unknown to
  them, even if it's overdue, and a refiled one counts as rejected until a worker has taken its next attempt.

**The inbox**
- An editor's backup in the inbox, such as `fix.tmp.bak`, is filed like any other file. So edit your files
  elsewhere.
- A file that's written in place is read once its writer pauses for a second, and what's added later isn't
  taken. If its size or time changes after it was read, the worker tells you once to submit it again. It
  notices that only until an hour after it put the file away, and only if it hasn't stopped since.
- A return can still be sent after `withdraw` has asked for it, until a worker takes the request.

**The disk and memory**
- A spoiled last line of the journal is dropped, with a message, as a crash's unfinished record. So if a disk
  spoils that line later, a withdrawal can be lost and its return sent, or the returns from a file can be
  lost. Submit that request or file again from done/.
- The worker replaces the journal with a new copy whenever it starts, so it needs room for that copy.
- Every attempt stays in memory, with its document, so use a new folder for each season. A season of
  300,000 small returns took about 300 MB.

## What's proved
`stet prove` proves the rules below for every input. In short, a return is held only if it matches an active
hold, a hold's counts are true, a hold is lifted only once its trials pass, and a held return that's nearly
due is in the report. That a fault is found at all, and that nothing is lost in a crash, are only tested.

The *ledger* is what the worker knows of each return and hold, and the journal is where it's saved. A batch
is *handed over* when the worker passes it to the code that calls the agency. The proofs stop at those two
points: that a restart gets the same ledger back, and what happens to a batch once it's handed over, are
only tested.

**Holds**
- A return is held exactly when it's unsent, isn't marked `send_anyway`, and has every feature named
  in an active hold.
- The evidence for a hold is exactly the verdicts that NOTES.md says it is. An attempt that awaits its
  verdict is no evidence, and each that has one is counted once at most, with its own features.
- The counts that a hold starts with are exact counts of the newest evidence, over at least 64
  verdicts if there are that many. They never change afterward.
- A hold is narrowed only from one feature to a pair that has it, and only if the latest verdicts on
  the returns that this frees are as many acceptances as a lift needs. That leaves out the acceptance
  of any return that left before a matching rejection that was known when the hold started.
- A hold is lifted only if enough of its trials in a row were accepted, which is at least 3, and no later
  one was rejected. Each time the worker looks over its holds, it lifts all that have passed.

**Sending**
- The worker hands over exactly the batch that it has just chosen and saved. But returns that are still
  being sent go again first, even if a hold has started since. Either way, what's handed over is within
  `--batch-size`, by deadline, and unaltered.
- No attempt is handed over again once the ledger has it as confirmed, and a held one goes only as a
  trial. The HTTP client is told never to repeat a call that sends returns.
- A free return is left out of a new batch only if that is full, of trials and returns due no later.
- A hold gets at most one trial in a new batch. It gets none within `--trial-every` of its start or its last
  trial, or while too many await a verdict. Otherwise it gets one, if there's room and a return to try.
- A batch marks exactly its own returns as sent, and each trial is recorded with its own hold.
- A return becomes undeliverable only if it went alone and the agency answered 400, 413 or 422, or if it's
  unsent and its id is known to be used. If it was a trial, it no longer counts as one. No other return or
  trial changes.
- An id is known to be used, for good, exactly if it had a verdict while the ledger had no return's latest
  attempt as having left under it. No new batch has a return with such an id. That taking a line in keeps a
  true record of whether its attempt has ever left is only tested.

**Verdicts and the ledger**
- An attempt that has been sent, and isn't undeliverable, ends up accepted or rejected as the first
  verdict that's heard on its id at the agency said. Nothing else decides it, and nothing changes it
  after that, except that a rejected one may be withdrawn.
- The ledger in memory never forgets an attempt, or puts a sent one back in the queue, except for an
  undeliverable one that's submitted again.
- The ledger forgets no version of a return's latest attempt, and the worker never takes a line that would
  put a replaced version back in place of the current one.
- The worker changes the ledger only after it has written that event to the journal and synced it. It
  puts an inbox file away only after it has done so for the returns that it took from it.

**Refiling**
- In the ledger, every attempt of a return but its latest was rejected. No two attempts, of one return
  or of two, have the same id at the agency.
- Taking returns in changes no verdict, no evidence and no hold's list of trials. A trial whose return
  has a later attempt counts as rejected.
- A line is taken only for a new return's first attempt, an unsent or undeliverable one, or the one after
  a rejection. A line in `refile`'s file is never taken for a return that's unsent or undeliverable.
- `refile` chooses exactly the rejected returns that meet its options, by deadline, each as its next
  attempt with the same deadline, features and document. With `--print` it submits nothing, and no other
  command submits any.

**Withdrawing**
- In the ledger, a withdrawal is final: the return gets no new state, version or attempt. It's never
  held, handed over for sending, chosen by `refile`, or counted as urgent or as a casualty.
- The worker withdraws a return only on a request that names it, and only if it's queued, held,
  undeliverable or rejected. It has saved and synced that before it says so, and before it moves the
  request to done/.
- A withdrawal changes no other return, no evidence and no hold. A rejected trial still counts as rejected.
- Only `withdraw` submits a request, and only if the return that you named is in one of those states.
  Writing that id in the request's file, and reading it back, are only tested.

**Warnings**
- Each check of deadlines gives a warning for every held return that's near or past its own, unless
  that version of it had one in the last hour, under the same holds. The report has one for each.
- The report has a warning for each undeliverable return. If any return is urgent, it ends with their
  true count and earliest deadline. It needs attention exactly when some return is undeliverable,
  urgent, or near its deadline and either held or a casualty.
- The report has a warning for each hold with a casualty that's near or past its deadline, with the
  true count of its casualties and their earliest deadline.
- Each check for urgent returns warns of them if there are any, unless it did so in the last hour and
  every check since has found some.
- A *surge* is a rise in rejections that no hold explains. Each look for one finds it, with its true counts,
  if the latest 200 unexplained verdicts have as many rejections as NOTES.md says. Finding one in a run of
  holds is only tested.

## What's checked as it runs
- A hold starts only if its counts have at least 5 rejections and a gap of 25 points. The fast search
  isn't proved, so its answer is counted again on every call, and the worker stops if that falls short.

## What's only tested
`stet test --scripts` runs the tests. They try the rules below on many inputs and failures, but not on all.

**Holds**
- A fault is found, the right feature or pair is blamed, and that isn't down to chance. The search is
  compared with a plain one that tries everything.
- Holds in a row get their common cause held, or a person told, and scattered ones don't.
- Hundreds of holds start within seconds.
- A hold has the right commonest reason, asks for the right number of passes beyond 3, and picks the right
  return as a trial. It's narrowed, or a pair is held beside it, when it could be.

**Sending**
- The worker runs its checks, looks over its holds and sends its batches on time. It reads the inbox's files,
  in order, and the agency's feed, and does both before its first batch.
- Returns with the same deadline go, and are named, in order of arrival. An attempt is sent under its own id
  at the agency.
- All that happens to a batch between being handed over and being recorded as confirmed or undeliverable
  is only tested. A batch that the agency won't take is split until the rest are filed, and a return that it
  won't take alone does become undeliverable. A Retry-After is waited for, but not the feed's on starting.

**The inbox and the commands**
- Each line that should be taken, skipped or refused is, and a file that changed after it was read is noticed.
- `refile` writes what it chose, once each, with `send_anyway` cleared, and all or nothing through a crash.
  The worker knows that file by its name, and has it wait for a correction that's in the inbox.
- `withdraw` submits its request, whole or not at all through a crash. The worker takes it before its first
  batch if it was waiting, and takes no other file for one.
- The log, the report and the listing are worded and printed as they should be, and the exit codes are right.
  `report` goes by your `--warn-before`, and an option that's given twice is refused.

**Warnings**
- A replaced return gets a new version number, and a warning is remembered with the right version and holds.
- The worker tells of a surge that it finds, at most hourly, and warns of casualties at each start and lift.

**Crashes**
- The journal reads back as it was written, folders from earlier releases still open, and two workers never
  use one folder at once.
- No return or withdrawal is lost through kills, power cuts, a failing disk or a failing agency. Not being
  filed or accepted twice also relies on the agency's ignoring a repeated id, standing by its first verdict,
  and never having filed an undeliverable return.

## Finding your way in the code
- src/main.stet has the commands, and src/worker.stet has the worker's loop. The worker changes the ledger in
  src/ledger.stet only by events, which src/journal.stet saves.
- src/review.stet decides how the holds change, and src/batches.stet chooses what's sent. Each module begins
  by saying what it's for, and its own tests are beside it.
- src/scenes/ has tests that run the whole program on a simulated machine, with a file for each topic. The
  scripts in test/ run the built program.
