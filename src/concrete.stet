// How concrete hardens, and what happens when one layer is printed on another.

// All of the game's time is counted in ticks.
pub type Ticks = Size

pub const ticks_per_second = 20

// A layer bonds to one that was printed at most this many ticks before it.
pub const bond_limit = 300

pub const layer_weight = 100

// Returns the weight that a layer of this age can bear. It hardens quickly at first and then at
// half that rate, so laps that suit a low wall are too quick for a tall one.
pub fn strength(age: Ticks) -> Int {
  if age <= 200 { age } else { 200 + (age - 200) / 2 }
}

// `has_seam` is about the joint below this layer.
pub data Layer { printed_at: Ticks, has_seam: Bool, is_slumped: Bool = false }

pub fn Layer.is_sound(self) -> Bool { not @has_seam and not @is_slumped }

// The layers on one cell, from the ground up.
pub type Stack { pub readonly layers: List<Layer> = [] }
  claim every upper in 0..@layers.size {
    every lower in 0..upper { @layers[lower].printed_at <= @layers[upper].printed_at }
  }
  // A layer has a seam exactly when it came too long after the one below.
  claim every i in 0..@layers.size {
    @layers[i].has_seam == (i > 0 and @layers[i].printed_at - @layers[i - 1].printed_at > 300)
  }
  // A layer has slumped exactly when one of those above came before it could bear that many.
  claim every lower in 0..@layers.size {
    @layers[lower].is_slumped == any upper in lower + 1..@layers.size {
      not bears(@layers[upper].printed_at - @layers[lower].printed_at, upper - lower)
    }
  }

pub fn Stack.new() -> Stack { Stack {} }

pub fn Stack.height(self) -> Size { @layers.size }

// Returns whether no layer was printed after this tick.
pub fn Stack.is_before(self, now: Ticks) -> Bool { @layers.all(layer => layer.printed_at <= now) }

// Returns the ticks since this cell was last printed, or none if it's bare.
pub fn Stack.age(self, now: Ticks) -> Ticks? {
  require @is_before(now)

  now - (try @layers.last()).printed_at
}

// Returns whether a new layer on top would be too heavy for the one at this level.
fn Stack.would_overload(self, level: Size, now: Ticks) -> Bool {
  require level < @layers.size and @is_before(now)

  (@layers.size - level) * layer_weight > strength(now - @layers[level].printed_at)
}

// Returns whether a new layer would squash one that's still standing.
pub fn Stack.is_too_soft(self, now: Ticks) -> Bool {
  require @is_before(now)

  for level, layer in @layers {
    if not layer.is_slumped and @would_overload(level, now) { return true }
  }

  false
}

// Returns whether a new layer would have a seam.
pub fn Stack.is_too_cold(self, now: Ticks) -> Bool {
  require @is_before(now)

  @age(now) is some(age) and age > bond_limit
}

// Adds a layer. This is the only time that anything can slump, since concrete never gets weaker.
pub fn Stack.print(edit self, now: Ticks) {
  proved require @is_before(now)
  claim is_printed_on(old self, self, now)

  // It does no damage exactly when the cell is safe, as one that's shown as ready is.
  claim is_safe_at(old self, now)
    == (@layers == old @layers + [Layer { printed_at: now, has_seam: false, is_slumped: false }])

  var layers = List.filled_by(@layers.size, level => Layer {
    ..@layers[level],
    is_slumped: @layers[level].is_slumped or @would_overload(level, now),
  })

  layers.push(Layer { printed_at: now, has_seam: @is_too_cold(now) })
  @layers = layers
}

// `after` has one new layer, and each older one has slumped only if it had already, or if the
// weight above it now exceeds its strength.
pub spec fn is_printed_on(before: Stack, after: Stack, now: Int) -> Bool {
  top = before.layers.size
  after.layers.size == top + 1
    and after.layers[top].printed_at == now
    and not after.layers[top].is_slumped
    and every i in 0..top {
      after.layers[i].printed_at == before.layers[i].printed_at
        and after.layers[i].is_slumped
          == (before.layers[i].is_slumped or not bears(now - before.layers[i].printed_at, top - i))
    }
}

// A layer that came at this tick would squash one that's still standing.
pub spec fn would_slump(stack: Stack, now: Int) -> Bool {
  any i in 0..stack.layers.size {
    not stack.layers[i].is_slumped
      and not bears(now - stack.layers[i].printed_at, stack.layers.size - i)
  }
}

// A layer that came at this tick would cause no slump and no seam.
pub spec fn is_safe_at(stack: Stack, now: Int) -> Bool {
  not would_slump(stack, now)
    and if stack.layers.last() is some(top) { now - top.printed_at <= 300 }
}

// The strength curve as README.md gives it: 5 s for each of the first two layers above, and 10 s
// for each one after that.
spec fn bears(age: Int, layers_above: Int) -> Bool {
  age >= 100 * min(layers_above, 2) + 200 * max(layers_above - 2, 0)
}

// Waiting never does harm to a layer that's standing.
pub proof fn concrete_never_weakens(younger: Ticks, older: Ticks) {
  require younger <= older
  claim strength(younger) <= strength(older)
}

// A wall of up to six layers has no flaw if each one came 8 to 15 seconds after the one below.
pub proof fn steady_laps_are_safe(stack: Stack) {
  require stack.layers.size <= 6
  require every i in 1..stack.layers.size {
    160 <= stack.layers[i].printed_at - stack.layers[i - 1].printed_at <= 300
  }

  claim every layer in stack.layers { not layer.has_seam and not layer.is_slumped }
}
