// The state of the interface, and what the player can do to it.
import ./concrete { Ticks, ticks_per_second }
import ./elevation
import ./houses { BuiltIn }
import ./job { Job, Mishap }
import ./plan { Direction }
import ./report { Report }

const notice_ticks = 3 * ticks_per_second

// A job's clock runs only while it's `printing`.
pub type Stage = choosing | waiting | printing | paused | finished

data Notice { mishap: Mishap, at: Ticks }

pub type App {
  pub readonly house: BuiltIn,
  pub job: Job,
  pub readonly stage: Stage = :choosing,
  pub readonly best_scores: Map<BuiltIn, Int> = Map(),
  pub readonly view_index: Size = 0,  // which side view is showing
  notice: Notice? = none,
}

pub fn App.new() -> App { App { house: :shed, job: BuiltIn.shed.job() } }

// Clears the site. Only the scores carry over.
fn App.set_up(edit self, house: BuiltIn, stage: Stage) {
  self = App { house, job: house.job(), stage, best_scores: @best_scores }
}

// Shows the menu, and moves this many places down it.
pub fn App.choose(edit self, step: Int) {
  @set_up(BuiltIn.all[(Int(@house) + step).floor_mod(BuiltIn.all.size)], :choosing)
}

pub fn App.start(edit self) { @set_up(@house, :waiting) }

// Steering also starts the clock.
pub fn App.steer(edit self, way: Direction) {
  @job.steer(way)
  @stage = :printing
}

pub fn App.toggle_pause(edit self) {
  @stage = match @stage {
    :printing => :paused
    :paused => :printing
    :choosing | :waiting | :finished => @stage
  }
}

pub fn App.tick(edit self) {
  // The report comes up exactly when the job is over.
  claim @stage == if @job.is_over() { :finished } else { old @stage }

  // A house's best score changes only when that house is finished with a better one.
  claim every house: BuiltIn {
    if house == @house and @job.is_over() {
      @best_scores.get(house) == max((old @best_scores).get(house) else 0, Report(@job).score())
    } else {
      @best_scores.get(house) == (old @best_scores).get(house)
    }
  }

  if @job.tick() is some(mishap) { @notice = Notice { mishap, at: @job.now } }
  if @job.is_over() {
    @stage = :finished
    edit best = @best_scores.get_or_insert(@house, 0)
    best = max(best, Report(@job).score())
  }
}

// Returns the latest mishap, for a few seconds after it.
pub fn App.recent_mishap(self) -> Mishap? {
  notice = try @notice
  if @job.now - notice.at < notice_ticks { notice.mishap } else { none }
}

// Moves forward or back through the side views, which go round in a circle.
pub fn App.change_view(edit self, step: Int) {
  spec count = elevation.all(old @job.plan).size
  claim @view_index < count and (old @view_index + step - @view_index) % count == 0

  @view_index = (@view_index + step).floor_mod(elevation.all(@job.plan).size)
}
