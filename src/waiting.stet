// Tells whoever is waiting for a slow puzzle that the program hasn't hung.
import cores
import tasks

locked port Timers = cores.Crew<Duration>
locked port Work = Progress { finish, is_finished }

type Progress { finished: Bool = false }

const finishing = tasks.Notify.new()

fn Progress.finish(edit self) {
  @finished = true
  finishing.wake_all()
}

fn Progress.is_finished(self) -> Bool { @finished }

// A single seed can keep `work` busy for minutes, so the timer has a thread of its own. Moving the
// work there instead, with `cores.compute`, would make it a sixth slower.
pub fn with_notice_if_slow<R: Copy + Owned>(work: concurrent fn() -> R) -> R {
  with Timers = cores.Crew<Duration>.new(), Work = Progress {} {
    cores.with_threads(Timers, () => {
      _ = Timers.start(5s)  // If the system refuses a thread, only the notice is lost.
      outcome = work()
      Work.finish()
      outcome
    }, give_notice_after)
  }
}

fn give_notice_after(take patience: Duration) {
  if not finishing.wait_until(patience, () => Work.is_finished()) {
    Log.line("hotel: still working; a large hotel with few pictures can take minutes")
  }
}
