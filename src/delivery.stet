// How far the worker has got with delivering a batch. The ledger knows which returns are being
// sent, and this knows when the next call may go, and how many of them it may have. It isn't saved,
// so a restart begins again with all that are left.
//
// A batch goes in a turn, which comes every `--batch-every`. A turn is one call, unless that fails
// and is tried again, or the agency turns the batch away and it's split into parts.
import ./options { BatchSize }

const tries_per_turn = 3

// `failed_tries` counts this turn's calls since the agency last took a batch or turned one away.
type Phase =
  | between_turns
  | calling(failed_tries: Int)   // A courier has a call, and its news will end this phase.
  | mid_turn(failed_tries: Int)  // Another call is due, without waiting for the next turn.

// Both the wait and the parts can outlast a turn.
pub type Delivery {
  phase: Phase = :between_turns,
  quiet_until: MonotonicTime,  // The agency has asked for no returns before this.
  // The sizes of the calls that are left of a batch that was turned away. The last is the next.
  parts: List<BatchSize> = [],
}

pub fn Delivery.new(now: MonotonicTime) -> Delivery { Delivery { quiet_until: now } }

pub fn Delivery.is_mid_turn(self) -> Bool { @phase is :mid_turn(_) }

// Returns none while a call is under way. `turn_at` is when the next turn is due.
pub fn Delivery.next_call_at(self, turn_at: MonotonicTime) -> MonotonicTime? {
  match @phase {
    :between_turns => max(@quiet_until, turn_at)
    :calling(_) => none
    :mid_turn(_) => @quiet_until
  }
}

// Verdicts may have settled the last batch before all of its parts went.
pub fn Delivery.begin_batch(edit self) { @parts.clear() }

// Returns how many returns the call may have.
pub fn Delivery.begin_call(edit self, batch_size: BatchSize) -> BatchSize {
  @phase = :calling(@failed_tries())
  min(@parts.last() else batch_size, batch_size)
}

// The agency has taken the call's returns, or turned them away. The parts that they're split into
// go next, and then any earlier ones.
pub fn Delivery.go_on(edit self, split_into: [BatchSize] = []) {
  _ = @parts.pop()
  @parts.extend(split_into)
  @phase = if @parts.is_empty() { :between_turns } else { :mid_turn(0) }
}

// The call has failed. If that was the turn's last try, this ends the turn and returns false.
pub fn Delivery.try_again(edit self) -> Bool {
  failed_tries = @failed_tries() + 1
  @phase = if failed_tries < tries_per_turn { :mid_turn(failed_tries) } else { :between_turns }
  @is_mid_turn()
}

// Verdicts have settled all the returns that were being sent.
pub fn Delivery.end_turn(edit self) { @phase = :between_turns }

pub fn Delivery.keep_quiet_until(edit self, moment: MonotonicTime) { @quiet_until = moment }

fn Delivery.failed_tries(self) -> Int {
  match @phase {
    :between_turns => 0
    :calling(count) | :mid_turn(count) => count
  }
}
