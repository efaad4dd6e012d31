// What may befall a running worker in the drawn scenes.
import server/scenarios {
  HostProcess, Peers, power_loss, run_command, set_peer, start_command, write_file,
}
import ../ledger { Verdict }
import ./fake_agency { FakeAgency }
import ./spelling { line }
import ./steps { eager, first_verdict_on }

with Peers = FakeAgency {}

pub type Mishap = kill | power_cut | agency_down | late_delivery | flaky_agency | calm

// If this stops the worker, it's started again by `command`.
pub fn suffer(mishap: Mishap, edit worker: HostProcess, command: Str) {
  match mishap {
    :kill => worker.signal(:kill)
    :power_cut => power_loss()
    :agency_down => set_peer("agency", :down, optional: true)
    :late_delivery => set_peer("agency", :late(3s), optional: true)
    :flaky_agency => set_peer("agency", :flaky(30), optional: true)
    :calm => set_peer("agency", :ok, optional: true)
  }

  if mishap is :kill | :power_cut { worker = start_command(command) }
}

pub type Number = Int where 1 <= it <= 4  // of an attempt

// A move in the life of return "a".
pub type Move = refile | submit(Number, is_mended: Bool) | repeat_verdicts | repair | mishap(Mishap)

pub fn make_move(move: Move, turn: Int, edit worker: HostProcess) {
  match move {
    :refile => expect run_command("refile work --id a").exit_code == 0
    :submit(number, is_mended) => write_file(
      "work/inbox/{turn}",
      line("a", if is_mended { "mended" } else { "bad" }, attempt: number),
    )
    :repeat_verdicts => for id in copy Peers.filed {
      Peers.feed.push((Clock.now(), Verdict { id, accepted: not first_verdict_on(id) }))
    }
    :repair => Peers.faulty = ""
    :mishap(mishap) => suffer(mishap, edit worker, eager)
  }
}
