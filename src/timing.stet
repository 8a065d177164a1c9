// Times a reader's turn: when it's cut short, and when the clerk is told that it has stalled.

// How long a reader may take to finish its letter once the server has been told to stop.
pub const grace = 3s

// How long a reader may take before the clerk is told. It keeps its turn all the same.
const patience = 10s

// Why a turn is cut short.
pub type Cutoff = time_limit | stop

// A turn's earliest cutoff, if it has any.
pub type Deadline = unlimited | due(at: MonotonicTime, Cutoff)

pub fn Deadline.new(began: MonotonicTime, time_limit: Duration?) -> Deadline {
  if time_limit is some(limit) { :due(began + limit, :time_limit) } else { :unlimited }
}

// It's just where the time limit puts it, unless a stop has brought it forward.
pub spec fn Deadline.respects(self, began: MonotonicTime, time_limit: Duration?) -> Bool {
  match self {
    :unlimited => time_limit is none
    :due(at, :time_limit) => time_limit is some(limit) and at == began + limit
    :due(at, :stop) => if time_limit is some(limit) { at < began + limit } else { true }
  }
}

// Leaves the reader no more than its grace. A deadline that's no later stands, whether it's the
// time limit's or an earlier stop's.
pub fn Deadline.shorten_for_stop(edit self, now: MonotonicTime) {
  if self is :due(at, _) and at <= now + grace { return }
  self = :due(now + grace, :stop)
}

pub fn Deadline.cutoff_by(self, now: MonotonicTime) -> Cutoff? {
  if self is :due(at, cutoff) and now >= at { cutoff } else { none }
}

// Watches for a reader that has stopped taking its letter.
pub data StallWatch { last_progress: MonotonicTime, has_warned: Bool = false }

// The clerk is told once in a turn.
pub fn StallWatch.warn_if_stalled(edit self, id: Str, now: MonotonicTime) {
  if @has_warned or now - @last_progress < patience { return }
  Log.line("waiting for the reader of {id} to finish or quit")
  @has_warned = true
}
