// The state of the interface, and what the player can do to it.
import ./board { Board }
import ./catalog { Catalog }
import ./concrete { Ticks, ticks_per_second }
import ./editor { Editor }
import ./elevation
import ./job { Job, Mishap }
import ./plan { Direction }
import ./report { Report }

const notice_ticks = 3 * ticks_per_second

// The screen that's showing.
pub type Screen = menu(Reply?) | board(Editor) | job(Stage) | report

// A job's clock runs only while it's `printing`.
pub type Stage = waiting | printing | paused

// What the menu says back to a key.
pub type Reply = too_many_houses | not_your_own | confirm_deletion

pub type Refusal = no_orders_left

// Something that the player is told of, for 3 seconds of the job's clock.
data Notice<T> { about: T, at: Ticks }

pub type App {
  pub readonly catalog: Catalog,
  pub readonly place: Size,  // which house is chosen
  pub readonly job: Job,
  pub readonly screen: Screen,
  pub readonly view_index: Size = 0,  // which side view is showing
  mishap: Notice<Mishap>? = none,
  refusal: Notice<Refusal>? = none,
}
  // The job is always for the chosen house as it's drawn now, from the mix that comes with it.
  claim @place < @catalog.size() and @catalog.is_job_for(@place, @job)

pub fn App.new(take catalog: Catalog = Catalog.new()) -> App { clear_site(catalog, 0, :menu(none)) }

// Only the houses and their scores carry over from one job to the next.
fn clear_site(take catalog: Catalog, place: Size, take screen: Screen) -> App {
  require place < catalog.size()

  App { job: catalog.job(place), catalog, place, screen }
}

pub fn App.house_name(self) -> Text { @catalog.name(@place) }

// The player works on the editor directly, while the board is open.
pub fn App.editor(self) -> edit Editor? {
  if edit @screen is :board(editor) { editor } else { none }
}

// Gives up the job, the drawing or the question that's showing.
pub fn App.back_to_menu(edit self) { self = clear_site(@catalog, @place, :menu(none)) }

// Shows the menu, and moves this many places down it.
pub fn App.choose(edit self, step: Int) {
  self = clear_site(@catalog, (@place + step).floor_mod(@catalog.size()), :menu(none))
}

pub fn App.start(edit self) {
  // Nothing that was ordered carries over.
  claim @job.mix == @job.batch and @job.orders_left == 3

  self = clear_site(@catalog, @place, :job(:waiting))
}

pub fn App.draw_new(edit self) { @open(Editor(Board.empty())) }

// One of the player's houses opens to be changed, and a built-in one as a new copy.
pub fn App.draw_chosen(edit self) {
  present_name: Text? = if catalog.is_own(@place) { @house_name() } else { none }
  @open(Editor(Board(@catalog.plan(@place)), present_name))
}

// A house that there'd be no room for is refused before any work goes into it.
fn App.open(edit self, take editor: Editor) {
  @screen = if editor.is_new() and @catalog.is_full() {
    :menu(:too_many_houses)
  } else {
    :board(editor)
  }
}

// Saves the drawing under the name that's been typed and chooses it, or refuses the name.
pub fn App.save_drawing(edit self) {
  var houses = copy @catalog
  edit editor = @editor() else return
  :naming(naming) = editor.mode else return
  is_new = editor.is_new()
  {
    if is_new {
      houses.add(naming.typed, naming.plan)
    } else {
      houses.change(@place, naming.typed, naming.plan)
    }
  } catch refusal {
    editor.refuse_name(refusal)
    return
  }

  self = clear_site(houses, if is_new { houses.size() - 1 } else { @place }, :menu(none))
}

pub fn App.ask_to_delete(edit self) {
  @screen = :menu(if catalog.is_own(@place) { :confirm_deletion } else { :not_your_own })
}

// Deletes the chosen house, which is one of the player's, and chooses its neighbor.
pub fn App.delete_chosen(edit self) {
  var houses = copy @catalog
  houses.delete(@place)
  self = clear_site(houses, min(@place, houses.size() - 1), :menu(none))
}

// Steering also starts the clock.
pub fn App.steer(edit self, way: Direction) {
  @job.steer(way)
  @screen = :job(:printing)
}

pub fn App.toggle_flow(edit self) { @job.toggle_flow() }

pub fn App.toggle_skip(edit self) { @job.toggle_skip() }

pub fn App.shift_up(edit self) { @job.shift_up() }

pub fn App.shift_down(edit self) { @job.shift_down() }

pub fn App.order_mix(edit self) {
  // An order doesn't start the clock or end a pause.
  claim identical(@screen, old @screen)

  if not @job.order_mix() { @refusal = Notice { about: :no_orders_left, at: @job.now } }
}

pub fn App.toggle_pause(edit self) {
  match @screen {
    :job(:printing) => @screen = :job(:paused)
    :job(:paused) => @screen = :job(:printing)
    :job(:waiting) | :menu(_) | :board(_) | :report => {}
  }
}

pub fn App.tick(edit self) {
  // The report comes up exactly when the job is over.
  claim if @job.is_over() { @screen is :report } else { identical(@screen, old @screen) }

  // A house's best score changes only when that house is finished with a better one.
  claim every place in 0..@catalog.size() {
    if place == @place and @job.is_over() {
      @catalog.best(place) == max((old @catalog).best(place) else 0, Report(@job).score())
    } else {
      @catalog.best(place) == (old @catalog).best(place)
    }
  }

  // A draft is approved by a flawless print of its plan from its own mix, and by nothing else.
  claim @catalog.is_approved(@place)
    == ((old @catalog).is_approved(@place)
      or (catalog.is_own(@place) and catalog.earns_approval(@job)))

  if @job.tick() is some(mishap) { @mishap = Notice { about: mishap, at: @job.now } }
  if @job.is_over() {
    @screen = :report
    @catalog.record(@place, @job)
  }
}

pub fn App.recent_mishap(self) -> Mishap? { recent(@mishap, @job.now) }

pub fn App.recent_refusal(self) -> Refusal? { recent(@refusal, @job.now) }

fn recent<T: Plain>(notice: Notice<T>?, now: Ticks) -> T? {
  if notice is some(given) and now - given.at < notice_ticks { given.about } else { none }
}

// Moves forward or back through the side views, which go round in a circle.
pub fn App.change_view(edit self, step: Int) {
  spec count = elevation.all(old @job.plan).size
  claim @view_index < count and (old @view_index + step - @view_index) % count == 0

  @view_index = (@view_index + step).floor_mod(elevation.all(@job.plan).size)
}
