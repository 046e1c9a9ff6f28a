// Adds up stretches of time. Each `now` is how long the program has been running.

pub type Stopwatch { counted: Duration, started: Duration? }

pub fn Stopwatch.new() -> Stopwatch { Stopwatch { counted: 0s, started: none } }

pub fn Stopwatch.is_running(self) -> Bool { @started is not none }

pub fn Stopwatch.total(self, now: Duration) -> Duration {
  if @started is some(start) { @counted + (now - start) } else { @counted }
}

pub fn Stopwatch.start(edit self, now: Duration) {
  self = Stopwatch { counted: @total(now), started: now }
}

pub fn Stopwatch.stop(edit self, now: Duration) {
  self = Stopwatch { counted: @total(now), started: none }
}
