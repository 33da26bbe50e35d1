// Decides what has to come off, and proposes a way in. Nothing in this folder is trusted, since a
// proposal is only shown if it passes as a Route.
import ../rules/allowed { Allowed }
import ../rules/home { Home }
import ../rules/pose { Pose, Stance, steps_through }
import ../rules/route { Route }
import ../rules/sofa { Legs, Shape, Sofa }
import ./barriers { safe_margin }
import ./effort { Judge }
import ./explore { Quest }
import ./places { resting_place }
import ./polish { polished }

// Once there's a way, the search tries for one with this many millimeters to spare.
const margins = [10, 25, 50]

pub data Proposal { legs: Legs, poses: List<Pose> }

data Job { home: Home, sofa: Sofa, stances: List<Stance>, may_lift: Bool }

// A path that works with these legs, and the doors that are in its way.
data Find { legs: Legs, doors_off: List<Size>, path: List<Pose> }

// Lifting is the last resort.
export fn propose(home: Home, sofa: Sofa, allowed: Allowed) -> Proposal? {
  job = Job { home, sofa, stances: stances_for(allowed), may_lift: false }
  along_floor = proposal_for(job, allowed)
  if along_floor is not none or not allowed.lift { return along_floor }
  proposal_for(Job { ..job, may_lift: true }, allowed)
}

// This starts with everything off that may come off, and puts back what it can. Doors go back
// first, since they're more trouble than legs.
fn proposal_for(job: Job, allowed: Allowed) -> Proposal? {
  (home, sofa) = (job.home, job.sofa)
  legs: Legs = if allowed.legs_off and sofa.leg_height() > 0 { :off } else { :on }
  var removable = List<Size>()
  for door, _ in home.doors {
    if allowed.doors_off { removable.push(door) }
  }

  var best = try job.find(legs, removable)
  for door, _ in home.doors {
    others = removable.filter(other => other != door)
    if best.doors_off.has(door) { best = job.find(legs, others) else continue }
    removable = others
  }

  if legs == :off and job.find(:on, best.doors_off) is some(with_legs) { best = with_legs }
  quest = try job.quest(best.legs, best.doors_off)
  Proposal { legs: best.legs, poses: try steps_through(job.roomiest(quest, best.path)) }
}

fn stances_for(allowed: Allowed) -> List<Stance> {
  var stances: List<Stance> = [:flat]
  if allowed.on_back { stances.push(:on_back) }
  if allowed.on_end { stances.push(:on_end) }
  stances
}

fn Job.quest(self, legs: Legs, doors_off: [Size]) -> Quest? {
  shape = try @sofa.shape(legs)
  if not @may_lift { return Quest.along_floor(@home, shape, @stances, doors_off) }
  quest = Quest.with_lifting(@home, shape, @stances, doors_off)
  if quest.space.has_cause_to_lift() { quest } else { none }
}

// This first looks with no margin, since any margin could lose the tightest fits. That path can
// graze a corner and fail as a Route, and then it looks again with the margin that always passes.
fn Job.find(self, legs: Legs, removable: [Size]) -> Find? {
  quest = try @quest(legs, removable)
  for margin in [0, safe_margin] {
    path = try (copy quest).with_margin(margin).any_path()
    route = @route(quest.space.shape, path) else continue
    return Find { legs, doors_off: route.doors_off, path }
  }

  none
}

fn Job.route(self, shape: Shape, path: [Pose]) -> Route? {
  Route.along(@home, shape, try steps_through(path))
}

// A polished path, with the widest of the margins for which there's any.
fn Job.roomiest(self, take quest: Quest, take path: List<Pose>) -> List<Pose> {
  for margin in margins {
    wider = quest.with_margin(margin)
    path = wider.any_path() else break
    quest = wider
  }

  // With lifting, this would double the wait, for a path that polishes to much the same.
  if not quest.space.may_lift() and quest.good_path() is some(better) {
    if @route(quest.space.shape, better) is not none { path = better }
  }

  settle(edit path, quest)
  polished(path, quest.space)
}

// A path ends as soon as the sofa is inside the room. This carries it on to the middle, if it can.
fn settle(edit path: List<Pose>, quest: Quest) {
  last = path[path.size - 1]
  landing = quest.landings.first_where(it => it.level == last.z) else panic("it ends on a landing")
  place = resting_place(landing, quest.goal, last.attitude) else return
  var judge = Judge(landing)
  if judge.effort([last, place]).is_finite() { path.push(place) }
}
