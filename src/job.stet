// One attempt at printing a house, tick by tick.
import ./concrete { Stack, Ticks, is_printed_on }
import ./hose { Hose }
import ./nozzle { Nozzle }
import ./plan { Direction, Plan, Spot }

part tick_rules

// One litre makes one layer on one cell.
pub type Litres = Size

pub const order_litres = 20
pub const max_orders = 3

type Orders = Int where 0 <= it <= max_orders

pub type Gear = Int where 1 <= it <= 5

// The ticks that the nozzle takes to cross a cell. The pump keeps pace with it.
pub table ticks_per_cell(gear: Gear) -> Ticks {
  1    => 11
  2    => 7
  3    => 5
  4    => 4
  else => 3
}

// `age` is the number of ticks since the cell was last printed.
pub type Mishap =
  | slump(age: Ticks)
  | seam(age: Ticks)
  | skippable_spill
  | unskippable_spill
  | puddle
  | clog

// A skip shuts the flow over its target, which is the next door, window or junction. Once it's past
// that one, it crosses only those that need no layer.
pub type Skip = off | armed | crossing(Stretch)
pub type Stretch = target | past_target

pub type Job {
  pub readonly plan: Plan,
  pub readonly stacks: List<Stack>,  // one for each of the plan's tiles
  pub readonly batch: Litres,        // the mix that the job started with
  pub readonly orders_left: Orders = max_orders,
  pub readonly mix: Litres,  // what's left of the batch and the orders
  pub readonly waste: Litres = 0,
  pub readonly now: Ticks = 0,
  pub readonly nozzle: Nozzle,
  pub readonly gear: Gear = 3,
  pub readonly is_open: Bool = true,
  pub readonly skip: Skip = :off,
  pub readonly hose: Hose = hose.fresh,
  since_step: Ticks = 0,
  // The ticks since a litre was last pumped, or since a purge ended.
  stood_for: ProofOnly<Ticks> = proof_only(0),
}
  claim @stacks.size == @plan.tiles.size and @plan.has(@nozzle.spot)
  claim every stack in @stacks { stack.is_before(@now) }
  // All concrete that's pumped is either wall or waste.
  claim @batch + 20 * (3 - @orders_left) - @mix == @stacks.sum(stack => stack.height()) + @waste
  // Nothing is built above the plan, in a doorway or on the floor.
  claim every i in 0..@stacks.size { @stacks[i].height() <= @plan.tiles[i].layers }
  // The flow is shut while a skip is crossing.
  claim if @skip is :crossing(_) { not @is_open }
  // However the flow is worked, concrete never stands in the hose for 4 seconds without a clog.
  claim if @hose is :clear(count) { count <= @stood_for < 80 }
  // That's 3 seconds, and up to a step before the flow is shut and another after it's opened.
  claim @since_step <= 10
  claim match @hose {
    :clear(0) => @stood_for <= @since_step
    :clear(59) => @stood_for <= 10 + 59 + @since_step
    :clear(count) => @stood_for <= 10 + count
    :clogged(_) => true
  }
  // The other controls don't touch the clock, the concrete or the plan, and don't move the nozzle.
  claim every method except [order_mix, tick, pump, waste_litre] {
    @now == old @now
      and @batch == old @batch
      and @orders_left == old @orders_left
      and @stacks == old @stacks
      and @mix == old @mix
      and @hose == old @hose
      and @waste == old @waste
      and @plan == old @plan
      and @nozzle.spot == old @nozzle.spot
      and @nozzle.heading == old @nozzle.heading
      and @since_step == old @since_step
      and @stood_for == old @stood_for
  }

pub fn Job.new(take plan: Plan, batch: Litres) -> Job {
  claim result.batch == batch and result.mix == batch and result.orders_left == 3
  claim result.plan == plan and result.now == 0 and result.wall() == 0 and result.hose == :clear(0)
  claim result.nozzle.spot == plan.start()

  nozzle = Nozzle { spot: plan.start() else panic("a plan with no wall can't be printed") }
  Job { stacks: List.filled(plan.tiles.size, Stack.new()), plan, batch, mix: batch, nozzle }
}

pub fn Job.ordered(self) -> Litres { (max_orders - @orders_left) * order_litres }

pub fn Job.given(self) -> Litres { @batch + @ordered() }

pub fn Job.pumped(self) -> Litres {
  claim result == @wall() + @waste

  @given() - @mix
}

pub fn Job.wall(self) -> Litres {
  claim result + @waste + @mix == @batch + @ordered()

  @stacks.sum(stack => stack.height())
}

pub fn Job.stack(self, spot: Spot) -> read Stack { @stacks[@plan.index(spot)] }

pub fn Job.needs_layer(self, spot: Spot) -> Bool { @stack(spot).height() < @plan.tile(spot).layers }

pub fn Job.is_complete(self) -> Bool {
  claim result == every i in 0..@stacks.size { @stacks[i].layers.size == @plan.tiles[i].layers }

  @wall() == @plan.volume()
}

pub fn Job.is_over(self) -> Bool {
  claim result == (@wall() + @waste == @batch + @ordered() or @is_complete())

  @mix == 0 or @is_complete()
}

// Returns the cell that the nozzle enters at its next step, if the controls are left alone.
pub fn Job.next_spot(self) -> Spot? {
  claim never panics
  claim terminates

  var preview = copy @nozzle
  if preview.step(@plan, @keeps_to_walls()) { preview.spot } else { none }
}

fn Job.keeps_to_walls(self) -> Bool { @is_open or @skip is :crossing(_) }

pub fn Job.steer(edit self, way: Direction) { @nozzle.turn = way }

pub fn Job.toggle_flow(edit self) {
  @is_open = not @is_open
  if @skip is :crossing(_) { @skip = :off }
}

pub fn Job.toggle_skip(edit self) {
  @skip = match @skip {
    :off => :armed
    :armed => :off
    :crossing(_) => @skip
  }
}

pub fn Job.shift_up(edit self) { @gear = Gear.of(@gear + 1) else @gear }

pub fn Job.shift_down(edit self) { @gear = Gear.of(@gear - 1) else @gear }

// Returns false if the order is refused.
pub fn Job.order_mix(edit self) -> Bool {
  claim result == (old @orders_left > 0 and not (old self).is_over())

  // An order adds exactly 20 litres, and touches nothing else.
  claim if result {
    @mix == old @mix + 20 and @orders_left == old @orders_left - 1
  } else {
    @mix == old @mix and @orders_left == old @orders_left
  }

  claim identical(self, Job { ..old self, mix: @mix, orders_left: @orders_left })

  if @orders_left == 0 or @is_over() { return false }
  @orders_left -= 1
  @mix += order_litres
  true
}

// Runs the job for one tick, and returns what went wrong in it. tick_rules.stet spells out each
// claim.
pub fn Job.tick(edit self) -> Mishap? {
  claim runs_clock_until_over(old self, self)
  claim keeps_plan_and_orders(old self, self)
  claim keeps_pace(old self, self)
  claim moves_only_at_a_step(old self, self)
  claim follows_walls(old self, self)
  claim stays_on_walls(old self, self)
  claim prints_only_where_it_enters(old self, self)
  claim pumps_when_due(old self, self)
  claim pumps_at_most_a_litre(old self, self)
  claim stiffens_until_pumped(old self, self)
  claim counts_standing_time(old self, self)
  claim never_clogs_early(old self, self)
  claim purges_until_clear(old self, self)
  claim works_valve_for_skips_alone(old self, self)
  claim skips_no_other_layer(old self, self)

  if @is_over() { return none }
  @now += 1
  if @hose is :clogged(_) {
    if @hose.is_spitting() { @waste_litre() }
    @hose = @hose.after_tick(@is_open)
    @stood_for = proof_only(0)
    return :clog
  }

  is_due = @since_step + 1 >= ticks_per_cell(@gear)
  from = @nozzle.spot
  has_moved = is_due and @nozzle.step(@plan, @keeps_to_walls())
  if has_moved { @follow_skip(from) }
  @since_step = if is_due { 0 } else { @since_step + 1 }

  // The hose comes after the step, since a skip may just have shut the flow.
  is_pumping = is_due and @is_open
  @hose = if is_pumping { hose.fresh } else { @hose.after_tick(@is_open) }
  @stood_for = proof_only(if is_pumping { 0 } else { @stood_for + 1 })
  if is_pumping { return @pump(has_moved) }
  if @hose is :clogged(_) { :clog } else { none }
}

// Works the valve for a skip, as the nozzle enters a cell from the one beside it.
fn Job.follow_skip(edit self, from: Spot) {
  spot = @nozzle.spot
  is_skippable = @plan.is_skippable(spot)
  is_same_opening = @plan.tile(spot) is :door | :window and @plan.tile(spot) == @plan.tile(from)
  match @skip {
    :armed if is_skippable => (@skip, @is_open) = (:crossing(:target), false)
    :off | :armed => {}
    :crossing(:target) if is_same_opening => {}
    :crossing(_) if is_skippable and not @needs_layer(spot) => @skip = :crossing(:past_target)
    :crossing(_) => (@skip, @is_open) = (:off, true)
  }
}

// Pumps one litre onto the cell under the nozzle.
fn Job.pump(edit self, has_moved: Bool) -> Mishap? {
  require @mix > 0

  if not has_moved or not @needs_layer(@nozzle.spot) {
    @waste_litre()
    if not has_moved { return :puddle }
    return if @plan.is_skippable(@nozzle.spot) { :skippable_spill } else { :unskippable_spill }
  }

  @mix -= 1
  edit stack = @stacks[@plan.index(@nozzle.spot)]
  mishap = damage(stack, @now)
  stack.print(@now)
  mishap
}

fn Job.waste_litre(edit self) {
  require @mix > 0

  @mix -= 1
  @waste += 1
}

// Returns what a new layer would do to this stack.
fn damage(stack: Stack, now: Ticks) -> Mishap? {
  age = try stack.age(now)
  if stack.is_too_soft(now) { return :slump(age) }
  if stack.is_too_cold(now) { return :seam(age) }
  none
}
