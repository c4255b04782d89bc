// Chooses the side views of a house, so that every wall appears in one.
import ./plan { Direction, Plan, Spot }

// The house as seen from one side, with the nearest `cut` rows of cells taken away.
pub data Elevation { side: Direction, cut: Size = 0 }

pub fn Elevation.title(self) -> Text {
  if @cut == 0 { "from the {@side.name}" } else { "cut open from the {@side.name}" }
}

// Returns the four outside views, and then a cut through each wall that they hide.
pub fn all(plan: Plan) -> List<Elevation> {
  claim result.size >= 4
  claim every spot: Spot {
    if plan.is_track(spot) { result.any(view => view.shows(plan, spot)) }
  }

  var views = [Direction.south, :east, :north, :west].map(side => Elevation { side })
  track = plan.track()
  for done, spot in track {
    invariant every i in 0..done { views.any(view => view.shows(plan, track[i])) }

    if not views.any(view => view.shows(plan, spot)) { views.push(cut_through(plan, spot)) }
  }

  views
}

// Returns a view that faces the wall at this spot.
fn cut_through(plan: Plan, spot: Spot) -> Elevation {
  claim if plan.is_track(spot) { is_visible(result, plan, spot) }

  if plan.is_track(spot.toward(:east)) or plan.is_track(spot.toward(:west)) {
    Elevation { side: :south, cut: plan.depth - 1 - spot.y }
  } else {
    Elevation { side: :east, cut: plan.width - 1 - spot.x }
  }
}

pub fn Elevation.shows(self, plan: Plan, spot: Spot) -> Bool {
  claim result == is_visible(self, plan, spot)

  sights = @sights(plan)
  prove if is_visible(self, plan, spot) { sights[line_of(self, plan, spot)]?.spot == spot }
  sights.any(sight => sight?.spot == spot)
}

// `distance` is how far the cell stands behind the front of the view.
pub data Sight { spot: Spot, distance: Size }

// Returns the nearest cell of the track on each line of sight, from left to right.
pub fn Elevation.sights(self, plan: Plan) -> List<Sight?> {
  breadth = if @side.is_horizontal() { plan.depth } else { plan.width }
  List.filled_by(breadth, across => @nearest(plan, across))
}

fn Elevation.nearest(self, plan: Plan, across: Int) -> Sight? {
  claim every spot: Spot {
    (result?.spot == spot) == (is_visible(self, plan, spot) and line_of(self, plan, spot) == across)
  }

  length = if @side.is_horizontal() { plan.width } else { plan.depth }
  for away in @cut..length {
    invariant every other: Spot {
      if plan.is_track(other) and line_of(self, plan, other) == across {
        not (@cut <= row_of(self, plan, other) < away)
      }
    }

    spot = match @side {
      :south => Spot { x: across, y: plan.depth - 1 - away }
      :east => Spot { x: plan.width - 1 - away, y: plan.depth - 1 - across }
      :north => Spot { x: plan.width - 1 - across, y: away }
      :west => Spot { x: away, y: across }
    }

    if plan.is_track(spot) { return Sight { spot, distance: away - @cut } }
  }

  none
}

// The spot is on the track and hasn't been cut away, and no cell that's left stands in front of it.
spec fn is_visible(view: Elevation, plan: Plan, spot: Spot) -> Bool {
  plan.is_track(spot) and row_of(view, plan, spot) >= view.cut and every other: Spot {
    if plan.is_track(other) and line_of(view, plan, other) == line_of(view, plan, spot) {
      not (view.cut <= row_of(view, plan, other) < row_of(view, plan, spot))
    }
  }
}

// The spot's line of sight, counted from the viewer's left.
spec fn line_of(view: Elevation, plan: Plan, spot: Spot) -> Int {
  match view.side {
    :south => spot.x
    :east => plan.depth - 1 - spot.y
    :north => plan.width - 1 - spot.x
    :west => spot.y
  }
}

// The number of rows between the spot and the viewer's edge of the plan.
spec fn row_of(view: Elevation, plan: Plan, spot: Spot) -> Int {
  match view.side {
    :south => plan.depth - 1 - spot.y
    :east => plan.width - 1 - spot.x
    :north => spot.y
    :west => spot.x
  }
}
