// Chooses the side views of a house, so that every wall appears in one.
import ./plan { Direction, Plan, Spot }

// The house as seen from one side, with the nearest `cut` rows of cells taken away.
pub data Elevation { side: Direction, cut: Size = 0 }

pub fn Elevation.title(self) -> Text {
  if @cut == 0 { "from the {@side.name}" } else { "cut open from the {@side.name}" }
}

// Returns the four outside views, and then a cut through each wall that they hide.
pub fn all(plan: Plan) -> List<Elevation> {
  var views = [Direction.south, :east, :north, :west].map(side => Elevation { side })
  for spot in plan.track() {
    if not views.any(view => view.shows(plan, spot)) { views.push(cut_through(plan, spot)) }
  }

  views
}

// Returns a view that faces the wall at this spot.
fn cut_through(plan: Plan, spot: Spot) -> Elevation {
  if plan.is_track(spot.toward(:east)) or plan.is_track(spot.toward(:west)) {
    Elevation { side: :south, cut: plan.depth - 1 - spot.y }
  } else {
    Elevation { side: :east, cut: plan.width - 1 - spot.x }
  }
}

pub fn Elevation.shows(self, plan: Plan, spot: Spot) -> Bool {
  @sights(plan).any(sight => sight?.spot == spot)
}

// `distance` is how far the cell stands behind the front of the view.
pub data Sight { spot: Spot, distance: Size }

// Returns the nearest cell of the track on each line of sight, from left to right.
pub fn Elevation.sights(self, plan: Plan) -> List<Sight?> {
  breadth = if @side.is_horizontal() { plan.depth } else { plan.width }
  List.filled_by(breadth, across => @nearest(plan, across))
}

fn Elevation.nearest(self, plan: Plan, across: Int) -> Sight? {
  length = if @side.is_horizontal() { plan.width } else { plan.depth }
  for away in @cut..length {
    spot = match @side {
      :south => Spot { x: across, y: plan.depth - 1 - away }
      :east => Spot { x: plan.width - 1 - away, y: plan.depth - 1 - across }
      :north => Spot { x: plan.width - 1 - across, y: away }
      :west => Spot { x: away, y: across }
    }

    if plan.is_track(spot) { return Sight { spot, distance: away - @cut } }
  }

  none
}
