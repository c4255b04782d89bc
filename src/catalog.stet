// The houses on the menu, and their best scores. A house is known by its place there: the built-in
// ones come first, and then the player's own, oldest first.
import json { Json }
import ./design { Design }
import ./houses { BuiltIn }
import ./job { Job }
import ./plan { Plan }
import ./report { Report, is_flawless }

pub const max_own_houses = 20
pub const max_name_size = 16

const first_own = BuiltIn.all.size

type Score = Int where 0 <= it <= 100
type Name = Text where 1 <= it.size <= max_name_size

data OwnHouse { name: Name, plan: Design, best: Score? = none, is_approved: Bool = false }
  where not is_approved or best == 100

OwnHouse is Json {
  version = 2
  fn upgrade(take old: OwnHouseV1) -> OwnHouse {
    OwnHouse { name: old.name, plan: old.plan, best: old.best, is_approved: old.best == 100 }
  }
}

// A house as it was saved before mix could be ordered, when every score of 100 was an approval.
data OwnHouseV1 { name: Name, plan: Design, best: Score? = none }
OwnHouseV1 is Json

pub type Catalog { built_in_scores: Map<BuiltIn, Score> = Map(), own: List<OwnHouse> = [] }
  claim @own.size <= 20
  // Nothing but a finished job approves a plan.
  claim every method except [record] {
    every house in @own {
      if house.is_approved {
        (old @own).any(was => was.is_approved and was.plan == house.plan)
      }
    }
  }

pub Catalog is Json { is_saved = true }

pub table BadName | message: Text {
  empty           | "A house needs a name."
  too_long        | "A name can't have more than 16 characters."
  taken           | "Another house has that name."
}

pub fn Catalog.new() -> Catalog { Catalog {} }

pub fn Catalog.size(self) -> Size { first_own + @own.size }

pub fn Catalog.is_full(self) -> Bool { @own.size >= max_own_houses }

// Returns none for the place of one of the player's own houses.
pub fn built_in(place: Size) -> BuiltIn? { BuiltIn.all.get(place) }

pub fn is_own(place: Size) -> Bool { place >= first_own }

pub fn Catalog.name(self, place: Size) -> Text {
  if built_in(place) is some(house) { house.title } else { @own[place - first_own].name }
}

pub fn Catalog.plan(self, place: Size) -> Plan {
  if built_in(place) is some(house) { house.plan() } else { @own[place - first_own].plan }
}

pub fn Catalog.best(self, place: Size) -> Score? {
  if built_in(place) is some(house) { return @built_in_scores.get(house) }
  @own[place - first_own].best
}

// One of the player's houses is a draft until it's approved.
pub fn Catalog.is_approved(self, place: Size) -> Bool {
  is_own(place) and @own[place - first_own].is_approved
}

pub fn Catalog.job(self, place: Size) -> Job {
  plan = @plan(place)
  Job(plan, plan.batch())
}

// The job prints that very plan, from the mix that comes with it.
pub spec fn Catalog.is_job_for(self, place: Size, job: Job) -> Bool {
  job.plan == @plan(place) and job.batch == job.plan.volume() * 115 / 100
}

// The print has no flaw, and took no more than the mix that comes with its plan.
pub spec fn earns_approval(job: Job) -> Bool {
  is_flawless(job) and job.wall() + job.waste <= job.plan.volume() * 115 / 100
}

// Scores a finished job. Ordered mix counts toward the score, but can't approve a house.
pub fn Catalog.record(edit self, place: Size, job: Job) {
  proved require place < @size() and @is_job_for(place, job) and job.is_over()
  claim @best(place) == max((old self).best(place) else 0, Report(job).score())
  claim @is_approved(place)
    == ((old self).is_approved(place) or (is_own(place) and earns_approval(job)))

  // No other score or approval changes, and no house does.
  claim @own.size == old @own.size
  claim every other in 0..@size() {
    if other != place {
      @best(other) == (old self).best(other)
        and @is_approved(other) == (old self).is_approved(other)
    }
  }

  claim every i in 0..@own.size {
    @own[i].name == (old @own)[i].name and @own[i].plan == (old @own)[i].plan
  }

  score = Report(job).score()
  best = max(@best(place) else 0, score)
  if built_in(place) is some(house) {
    @built_in_scores[house] = best
  } else {
    edit house = @own[place - first_own]
    is_approved = house.is_approved or (score == 100 and job.pumped() <= job.batch)
    house = OwnHouse { ..house, best, is_approved }
  }
}

// Adds a house at the end. Fails with a BadName.
pub fn Catalog.add(edit self, typed_name: Str, take plan: Design) {
  require not @is_full()
  claim @built_in_scores == old @built_in_scores
  claim succeeds == (old self).is_good_name(typed_name.trim(), none)
  claim if fails {
    @own == old @own
  } else {
    @own == old @own + [OwnHouse { name: typed_name.trim(), plan: old plan, best: none }]
  }

  @own.push(OwnHouse { name: @free_name(typed_name, none), plan })
}

// Gives one of the player's houses this name and plan. Fails with a BadName.
pub fn Catalog.change(edit self, place: Size, typed_name: Str, take plan: Design) {
  require is_own(place) and place < @size()
  claim @built_in_scores == old @built_in_scores and @own.size == old @own.size
  claim succeeds == (old self).is_good_name(typed_name.trim(), place)
  claim every i in 0..@own.size {
    if succeeds and i == place - 5 {
      @own[i].name == typed_name.trim()
        and @own[i].plan == old plan
        and @own[i].best
          == if @own[i].plan == (old @own)[i].plan { (old @own)[i].best } else { none }
        and @own[i].is_approved
          == ((old @own)[i].is_approved and @own[i].plan == (old @own)[i].plan)
    } else {
      @own[i] == (old @own)[i]
    }
  }

  name = @free_name(typed_name, place)
  edit house = @own[place - first_own]
  house = if plan == house.plan { OwnHouse { ..house, name } } else { OwnHouse { name, plan } }
}

pub fn Catalog.delete(edit self, place: Size) {
  require is_own(place) and place < @size()
  claim @built_in_scores == old @built_in_scores
  claim @own == (old @own)[..place - 5] + (old @own)[place - 4..]

  _ = @own.remove(place - first_own)
}

// Returns the name without its outer spaces. Only the house at `owner` may already have it.
fn Catalog.free_name(self, typed: Str, owner: Size?) -> Name {
  claim succeeds == @is_good_name(typed.trim(), owner)
  claim if succeeds { result == typed.trim() }

  name = typed.trim()
  if name.is_empty() { fail BadName.empty }
  if name.size > max_name_size { fail BadName.too_long }
  for place in 0..@size() {
    if place != owner and @name(place).equals_no_case_ascii(name) { fail BadName.taken }
  }

  name
}

spec fn Catalog.is_good_name(self, name: Str, owner: Size?) -> Bool {
  1 <= name.size <= 16 and every other in 0..@size() {
    other == owner or not @name(other).equals_no_case_ascii(name)
  }
}
