// Checks a file on several cores.
//
// Any core can scan any piece. Each later stage takes the pieces in order, and stays on one core so
// that its data stays in that core's cache. A core scans whenever its own stage has nothing to do.
import cores
import io
import tasks
import ./checker { Checker, Outcome, Parcel, Setup, Stage }
import ./input

pub data Plan {
  setup: Setup,
  cores: Int where 1 <= it <= 256,
  piece_size: Size where it > 0 = 1 << 17,
}

// More pieces in flight smooth over more delays, but push the stages' own data out of the cache.
const parcels_per_core = 2

// A job with no stage is to read and scan its piece.
type Job { piece: Size, stage: Stage?, parcel: Box<Parcel>, stops: Bool = false }

type Turn = work(Job) | wait | finish

port type Schedule {
  changed: tasks.Notify,
  cores: Int where it > 0,
  pieces: Size,  // This is lowered if the replay has to stop.
  spare: List<Box<Parcel>>,
  ready: List<Job> = [],
  scans: Size = 0,
  finished: List<Size> = Stage.all.map(_ => 0),  // These count the pieces that each stage has done.
  has_waiter: Bool = false,
  read_error: Text? = none,
  outcome: Outcome? = none,
}

locked port Board = Schedule

// Checks the first `size` bytes of the file.
pub fn check(file: io.File, size: Size, plan: Plan) -> Outcome {
  changed = tasks.Notify.new()
  spare = List.filled_by(parcels_per_core * plan.cores, _ => Box.of(Parcel.new()))
  with Board = Schedule {
    changed,
    cores: plan.cores,
    pieces: size.ceil_div(plan.piece_size),
    spare,
  } {
    cores.each(plan.cores, core => work(core, file, size, plan, changed))
    Board.take_outcome()
  }
}

fn work(core: Int, file: io.File, size: Size, plan: Plan, changed: tasks.Notify) {
  var checker = Checker.new(plan.setup)
  var buffer = List<u8>(), done: Job? = none
  loop {
    match take Board.next_turn(core, done.take()) {
      :work(given) => {
        var job = given
        if job.stage is some(stage) {
          job.stops = not checker.run(stage, edit job.parcel)
        } else {
          start = job.piece * plan.piece_size
          (from, to) = input.read_lines(
            file,
            size,
            start,
            start + plan.piece_size,
            edit buffer,
          ) catch e {
            Board.fail_read(job.piece, "{e}")
            continue
          }

          checker.scan(buffer[from..to], edit job.parcel)
        }

        done = job
      }
      :wait => _ = changed.wait()
      :finish => return Board.hand_in(core, checker.finish())
    }
  }
}

fn Schedule.core_of(self, stage: Stage) -> Int { Int(stage) % @cores }

pub fn Schedule.next_turn(edit self, core: Int, take done: Job?) -> Turn {
  // A stage is only given to its own core, with the piece after those that it has finished.
  claim if result is :work(job) and job.stage is some(stage) {
    core == Int(stage) % @cores and job.piece == @finished[Int(stage)] and job.piece < @pieces
  }

  if take done is some(job) { @pass_on(job) }

  var is_needed = @scans < @pieces
  for stage in reverse Stage.all {
    piece = @finished[Int(stage)]
    if @core_of(stage) != core or piece >= @pieces { continue }
    if @ready.find_where(job => job.piece == piece and job.stage == stage) is some(at) {
      return :work(@ready.swap_remove(at))
    }

    is_needed = true
  }

  if @scans < @pieces and take @spare.pop() is some(parcel) {
    @scans += 1
    return :work(Job { piece: @scans - 1, stage: none, parcel })
  }

  if not is_needed { return :finish }
  @has_waiter = true
  :wait
}

fn Schedule.pass_on(edit self, take job: Job) {
  if job.stops { @pieces = min(@pieces, job.piece + 1) }
  if job.stage is some(stage) { @finished[Int(stage)] += 1 }

  job.stage = Stage.all.get(job.stage.map(stage => Int(stage) + 1) else 0)
  if job.stage is none { @spare.push(job.parcel) } else { @ready.push(job) }
  @wake()
}

fn Schedule.wake(edit self) {
  if replace(edit @has_waiter, false) { @changed.wake_all() }
}

pub fn Schedule.fail_read(edit self, piece: Size, take error: Text) {
  if piece < @pieces {
    @pieces = piece
    @read_error = error
    @wake()
  }
}

// The core that ran the replay has the whole outcome, and the others' are empty.
pub fn Schedule.hand_in(edit self, core: Int, take outcome: Outcome) {
  if core == @core_of(:replay) { @outcome = outcome }
}

pub fn Schedule.take_outcome(edit self) -> Outcome {
  var outcome = @outcome.take() else panic("every core hands in its outcome")
  if outcome.stop is none { outcome.stop = @read_error }
  outcome
}
