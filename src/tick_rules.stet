// What Job.tick claims. `before` and `after` are a job on either side of one tick.
part of job

// The job isn't over, and its hose isn't being purged.
spec fn is_running(job: Job) -> Bool { not job.is_over() and job.hose is :clear(_) }

// The nozzle steps in the coming tick, at the speeds that README.md gives.
spec fn is_step_due(job: Job) -> Bool {
  is_running(job) and job.since_step + 1 >= [11, 7, 5, 4, 3][job.gear - 1]
}

spec fn has_room(job: Job, spot: Spot) -> Bool {
  i = spot.y * job.plan.width + spot.x
  job.plan.has(spot) and job.stacks[i].layers.size < job.plan.tiles[i].layers
}

// The clock.

// A job that's over stays as it is.
spec fn runs_clock_until_over(before: Job, after: Job) -> Bool {
  if before.is_over() { identical(after, before) } else { after.now == before.now + 1 }
}

spec fn keeps_plan_and_orders(before: Job, after: Job) -> Bool {
  after.plan == before.plan
    and after.batch == before.batch
    and after.orders_left == before.orders_left
}

// The nozzle.

// The steps keep the gear's pace, and a purge holds them up.
spec fn keeps_pace(before: Job, after: Job) -> Bool {
  counted = if is_running(before) { before.since_step + 1 } else { before.since_step }
  after.gear == before.gear and after.since_step == if is_step_due(before) { 0 } else { counted }
}

// The nozzle moves only at a step, and then by at most one cell, to the one that was foretold.
spec fn moves_only_at_a_step(before: Job, after: Job) -> Bool {
  (from, to) = (before.nozzle.spot, after.nozzle.spot)
  (to.x - from.x).abs() + (to.y - from.y).abs() <= 1
    and if is_step_due(before) {
      to == (before.next_spot() else from)
    } else {
      after.nozzle == before.nozzle
    }
}

// A step takes a turn onto a wall, or with no turn waiting follows the wall and keeps its heading.
spec fn follows_walls(before: Job, after: Job) -> Bool {
  if is_step_due(before)
      and (before.nozzle.turn else before.nozzle.heading) is some(way)
      and after.plan.is_track(before.nozzle.spot.toward(way)) {
    after.nozzle == Nozzle { spot: before.nozzle.spot.toward(way), heading: way }
  }
}

// With the flow open, the nozzle never leaves the walls.
spec fn stays_on_walls(before: Job, after: Job) -> Bool {
  if before.is_open and after.plan.is_track(before.nozzle.spot) {
    after.plan.is_track(after.nozzle.spot)
  }
}

// The concrete.

// The cell that an open nozzle has just entered gets the layer that it needs, stamped with this
// tick. Nothing else changes in any wall.
spec fn prints_only_where_it_enters(before: Job, after: Job) -> Bool {
  every i in 0..after.stacks.size {
    if after.is_open
        and after.nozzle.spot != before.nozzle.spot
        and i == after.plan.index(after.nozzle.spot)
        and before.stacks[i].height() < after.plan.tiles[i].layers {
      is_printed_on(before.stacks[i], after.stacks[i], after.now)
    } else {
      after.stacks[i] == before.stacks[i]
    }
  }
}

// An open nozzle pumps a litre at each step, and a purge pumps one in every fourth tick. Nothing
// else does. The litre is waste unless the nozzle has entered a cell that needs it.
spec fn pumps_when_due(before: Job, after: Job) -> Bool {
  is_purged = not before.is_over() and before.hose is :clogged(left) and left % 4 == 0
  is_poured = is_step_due(before) and after.is_open
  spot = after.nozzle.spot
  is_laid = is_poured and spot != before.nozzle.spot and has_room(before, spot)
  pumped = if is_purged or is_poured { 1 } else { 0 }
  after.mix == before.mix - pumped
    and after.waste == before.waste + if is_laid { 0 } else { pumped }
}

spec fn pumps_at_most_a_litre(before: Job, after: Job) -> Bool {
  before.mix - 1 <= after.mix <= before.mix
}

// The hose.

// A clear hose counts each tick from the one in which the flow is shut, and only pumping ends the
// count. From the 60th on, it clogs if the flow is shut.
spec fn stiffens_until_pumped(before: Job, after: Job) -> Bool {
  if before.hose is :clear(count) and not before.is_over() {
    if after.mix < before.mix or (count == 0 and after.is_open) {
      after.hose == :clear(0)
    } else if count == 59 and not after.is_open {
      after.hose == :clogged(40)
    } else {
      after.hose is :clear(next) and next == min(count + 1, 59)
    }
  }
}

// `stood_for` counts the ticks since a litre was last pumped, or since a purge ended.
spec fn counts_standing_time(before: Job, after: Job) -> Bool {
  is_fresh = after.mix < before.mix or before.hose is :clogged(_)
  if not before.is_over() {
    after.stood_for == if is_fresh { 0 } else { before.stood_for + 1 }
  }
}

// It never clogs with the flow open, or before the concrete has stood for 3 seconds.
spec fn never_clogs_early(before: Job, after: Job) -> Bool {
  if before.hose is :clear(_) and after.hose is :clogged(_) {
    not after.is_open and after.stood_for >= 60
  }
}

// A purge counts down its 40 ticks, and then leaves a clear hose.
spec fn purges_until_clear(before: Job, after: Job) -> Bool {
  if before.hose is :clogged(left) and not before.is_over() {
    if left == 1 {
      after.hose == :clear(0)
    } else {
      after.hose is :clogged(rest) and rest == left - 1
    }
  }
}

// Skips.

// A skip shuts the flow on entering a door, a window or a junction, and keeps it shut to the end of
// that door or window. Once past, it opens the flow on entering any cell but a door, or a finished
// window or junction. Otherwise the flow stays as the player left it, even through a purge.
spec fn works_valve_for_skips_alone(before: Job, after: Job) -> Bool {
  spot = after.nozzle.spot
  has_moved = spot != before.nozzle.spot
  tile = before.plan.tile(spot)
  is_junction = before.plan.is_junction(spot)
  if has_moved and before.skip is :armed and (tile is :door | :window or is_junction) {
    after.skip == :crossing(:target) and not after.is_open
  } else if has_moved and before.skip is :crossing(stretch) {
    if stretch is :target
        and (before.plan.tile(before.nozzle.spot), tile) is (:door, :door) | (:window, :window) {
      after.skip == before.skip and not after.is_open
    } else if tile is :door or ((tile is :window or is_junction) and not has_room(before, spot)) {
      after.skip == :crossing(:past_target) and not after.is_open
    } else {
      after.skip is :off and after.is_open
    }
  } else {
    after.skip == before.skip and after.is_open == before.is_open
  }
}

// A skip that's under way leaves out no needed layer, unless it's still on its first window.
spec fn skips_no_other_layer(before: Job, after: Job) -> Bool {
  (from, to) = (before.nozzle.spot, after.nozzle.spot)
  if before.skip is :crossing(stretch)
      and to != from
      and has_room(before, to)
      and not after.is_open {
    stretch is :target and after.plan.tile(from) is :window and after.plan.tile(to) is :window
  }
}
