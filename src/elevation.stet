// Chooses the side views of a house, so that every wall appears in one.
import ./plan { Direction, Plan, Spot }

// The house as seen from one side, with the nearest `cut` rows of cells taken away.
pub data Elevation { side: Direction, cut: Size = 0 }

pub fn Elevation.title(self) -> Text {
  if @cut == 0 { "from the {@side.name}" } else { "cut open from the {@side.name}" }
}

// Returns the four outside views, and then a cut through each wall that they hide.
pub fn all(plan: Plan) -> List<Elevation> {
  claim result.size >= 4
  claim every spot: Spot {
    if plan.is_track(spot) { result.any(view => view.shows(plan, spot)) }
  }

  var views = [Direction.south, :east, :north, :west].map(side => Elevation { side })
  track = plan.track()
  for done, spot in track {
    invariant every i in 0..done { views.any(view => view.shows(plan, track[i])) }

    if not views.any(view => view.shows(plan, spot)) { views.push(cut_through(plan, spot)) }
  }

  views
}

// Returns a view that faces the wall at this spot.
fn cut_through(plan: Plan, spot: Spot) -> Elevation {
  claim if plan.is_track(spot) { is_in_front(result, plan, spot) }

  if plan.is_track(spot.toward(:east)) or plan.is_track(spot.toward(:west)) {
    Elevation { side: :south, cut: plan.depth - 1 - spot.y }
  } else {
    Elevation { side: :east, cut: plan.width - 1 - spot.x }
  }
}

pub fn Elevation.shows(self, plan: Plan, spot: Spot) -> Bool {
  claim if is_in_front(self, plan, spot) { result }

  sights = @sights(plan)
  prove if is_in_front(self, plan, spot) { sights[line_of(self, plan, spot)]?.spot == spot }
  sights.any(sight => sight?.spot == spot)
}

// `distance` is how far the cell stands behind the front of the view.
pub data Sight { spot: Spot, distance: Size }

// Returns the nearest cell of the track on each line of sight, from left to right.
pub fn Elevation.sights(self, plan: Plan) -> List<Sight?> {
  breadth = if @side.is_horizontal() { plan.depth } else { plan.width }
  List.filled_by(breadth, across => @nearest(plan, across))
}

fn Elevation.nearest(self, plan: Plan, across: Int) -> Sight? {
  claim every spot: Spot {
    if is_in_front(self, plan, spot) and across == line_of(self, plan, spot) {
      result?.spot == spot
    }
  }

  length = if @side.is_horizontal() { plan.width } else { plan.depth }
  for away in @cut..length {
    spot = match @side {
      :south => Spot { x: across, y: plan.depth - 1 - away }
      :east => Spot { x: plan.width - 1 - away, y: plan.depth - 1 - across }
      :north => Spot { x: plan.width - 1 - across, y: away }
      :west => Spot { x: away, y: across }
    }

    if plan.is_track(spot) { return Sight { spot, distance: away - @cut } }
  }

  none
}

// The spot is on the track, in the very row that this cut lays open.
spec fn is_in_front(view: Elevation, plan: Plan, spot: Spot) -> Bool {
  plan.is_track(spot) and match view.side {
    :south => view.cut == plan.depth - 1 - spot.y
    :east => view.cut == plan.width - 1 - spot.x
    :north | :west => false
  }
}

// The line of sight that a spot is on, in a view from the south or the east.
spec fn line_of(view: Elevation, plan: Plan, spot: Spot) -> Int {
  if view.side is :south { spot.x } else { plan.depth - 1 - spot.y }
}
