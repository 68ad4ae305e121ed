// Shares out numbered jobs among the cores. Unlike in `cores.fold`, each core keeps its own state
// from one job to the next, so its buffers are made once and stay in its cache.
import cores

locked port Jobs = Dispenser { next }

type Dispenser { count: Size, given: Size = 0 }

fn Dispenser.next(edit self) -> Size? {
  // Each job is given once, and none is left out.
  claim @count == old @count
  claim if old @given < @count {
    result == old @given and @given == old @given + 1
  } else {
    result is none
  }

  if @given >= @count { return none }
  @given += 1
  @given - 1
}

inline fn take_jobs<S: Owned, E>(start: fn() -> S, work: fn(edit S, Size) fails E) -> S {
  var state = start()
  while Jobs.next() is some(job) { work(edit state, job) }
  state
}

// Each core makes a state with `start`, and then takes jobs in rising order until none is left.
// Returns the states, of which there's at least one.
pub fn share<S: Copy + Owned, E: Copy>(
  count: Size,
  start: concurrent fn() -> S,
  work: concurrent fn(edit S, Size) fails E,
) -> List<S> {
  seats = List.filled(count.clamp(1, cores.count()), 0)
  with Jobs = Dispenser { count } { cores.map(seats, _ => take_jobs(start, work)) }
}

// Like `share`, but one core runs an errand while the others start on the jobs. Returns the
// errand's result too.
pub fn share_with_errand<T: Copy + Owned, S: Copy + Owned, E: Copy>(
  errand: concurrent fn() -> T fails E,
  count: Size,
  start: concurrent fn() -> S,
  work: concurrent fn(edit S, Size) fails E,
) -> (T, List<S>) {
  seats = List.filled_by(min(count + 1, cores.count()), seat => seat)
  var results = with Jobs = Dispenser { count } {
    cores.map(seats, seat => {
      done: T? = if seat == 0 { errand() } else { none }
      (done, take_jobs(start, work))
    })
  }

  done = results[0].0.take() else panic("the first core ran the errand")
  var states = List<S>()
  for (_, state) in take results { states.push(state) }
  (done, states)
}

test "each job is done once, by cores that work at the same time" (count: u8) {
  done =
    simulate(() => share(Int(count % 20), () => List<Int>(), (edit jobs, job) => jobs.push(job)))
  expect done.all(jobs => jobs.is_sorted())
  expect done.flatten().sorted() == List.filled_by(Int(count % 20), job => job)
}

test "an errand is run beside the jobs, even if there are none" (count: u8) {
  (errand, done) = simulate(() => {
    share_with_errand(
      () => "done",
      Int(count % 20),
      () => List<Int>(),
      (edit jobs, job) => jobs.push(job),
    )
  })

  expect errand == "done"
  expect done.flatten().sorted() == List.filled_by(Int(count % 20), job => job)
}
