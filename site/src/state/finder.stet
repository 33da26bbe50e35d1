// Runs the search, and keeps its outcome.
import worker
import ../rules/allowed { Allowed }
import ../rules/answer { Answer }
import ../search/search
import ./entries
import ./project { Project }
import ./replay

pub type Status = unasked | searching | found | not_found | unavailable

pub var allowed = Allowed {}

var asked_about: Project? = none
var latest_status = Status.unasked
var latest_answer: Answer? = none

// An outcome is only shown beside the very measurements that it's about. So no edit, from this tab
// or another, can leave a route running through a wall that has moved, and no field can say
// one thing while the verdict is about another.
live is_current = @asked_about == project.current and entries.agree
pub live status: Status = if @is_current { @latest_status } else { :unasked }
pub live found: Answer? = if @status == :found { @latest_answer } else { none }

pub fn start() {
  @asked_about = project.current
  @latest_status = :searching
}

pub fn cancel() { @latest_status = :unasked }

pub fn allow(changed: Allowed) {
  @allowed = changed
  cancel()
}

pub fn present(checked: Answer, about: Project) {
  @asked_about = about
  @latest_status = :found
  @latest_answer = checked
  replay.begin()
}

task look_for_a_route {
  run while @status == :searching

  (current, limits) = (project.current, @allowed)
  reply = await worker.run(() => search.propose(current.home, current.sofa, limits))
  outcome = reply else {
    @latest_status = :unavailable
    return
  }

  if outcome is some(proposal)
      and Answer.check(current.home, current.sofa, limits, proposal.legs, proposal.poses)
        is some(checked) {
    present(checked, current)
  } else {
    @latest_status = :not_found
  }
}
