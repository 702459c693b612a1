// Tells whether a signal has asked keepup to stop. The signal also cancels keepup's task, but that
// only arrives at a later wait, and never in the middle of a round.
import sockets
import unix

pub const signals: List<unix.SignalKind> = [:int, :term, :hup]

// There's no limit on an edit's size, so there can be none on the time to save it after a signal.
// Other long work has to ask `is_asked`, and give up.
pub const grace = forever

pub port Requests {
  poll() within forever -> sent | quiet
}

// Once this is true, it stays true.
pub fn is_asked() -> Bool { Requests.poll() is not :quiet }

// With no level, it catches no signal.
pub data Listener { level: Int? = none }

pub Listener is Requests {
  fn poll(self) -> Requests.poll {
    level = @level else return :quiet
    match Signals.received(level, 0) {
      :quiet => :quiet
      :ok(_) | :canceled => :sent
      :timed_out | :malformed => panic("it doesn't wait")
    }
  }
}

// `sockets.receive_signals` wouldn't do, since it also catches a signal that was ignored at the
// start, as SIGINT is after a script's &.
pub fn listen(work: fn(Listener) -> u8) -> u8 {
  :held(level, _) = Signals.catch(signals, false, grace.ms()) else return work(Listener {})
  exit_code = work(Listener { level })
  _ = Signals.release(level, false)
  exit_code
}
