// Runs the search, and keeps its outcome.
import worker
import ../outcomes/inquiry { Inquiry }
import ../rules/allowed { Allowed }
import ../rules/answer { Answer }
import ../search/search
import ./entries
import ./project
import ./replay

pub var allowed = Allowed {}

var latest = Inquiry.unasked()

pub live status = @latest.status(project.current, entries.untaken)
pub live found = @latest.answer(project.current, entries.untaken)

pub fn start() { @latest = Inquiry.searching(project.current) }
pub fn cancel() { @latest = Inquiry.unasked() }

pub fn allow(changed: Allowed) {
  @allowed = changed
  cancel()
}

pub fn present(checked: Answer) {
  @latest = Inquiry.answered(checked)
  replay.begin()
}

task look_for_a_route {
  run while @status == :searching

  (current, limits) = (project.current, @allowed)
  reply = await worker.run(() => search.propose(current.home, current.sofa, limits))
  @latest = match reply {
    some(proposal) => Inquiry.searched(current, limits, proposal)
    none => Inquiry.unavailable(current)
  }

  if @status == :found { replay.begin() }
}
