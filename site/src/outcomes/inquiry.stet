// What was asked, and how it came out. The outcome is private, so the page can only get it by
// giving the measurements and the fields' text. So no edit, from this tab or another, can leave a
// route running through a wall that has moved, and no field can say one thing while the verdict is
// about another.
import ../editing/typing { Typing, says_the_same }
import ../rules/allowed { Allowed }
import ../rules/answer { Answer }
import ../rules/home_and_sofa { Project }
import ../rules/measured_home { has_doorways_apart }
import ../search/search { Proposal }

pub type Status = unasked | searching | found | not_found | unavailable

pub type Inquiry { about: Project? = none, outcome: Status = :unasked, found: Answer? = none }
  // "It fits" always has a route, and nothing else does, not even one from an earlier search.
  claim (@outcome == :found) == (@found is not none)
  claim if @found is some(answer) {
    @about == Project { home: answer.route.home, sofa: answer.sofa }
  }
  claim if @found is some(answer) { has_doorways_apart(answer.route.home) }

pub fn Inquiry.unasked() -> Inquiry { Inquiry {} }
pub fn Inquiry.searching(about: Project) -> Inquiry { Inquiry { about, outcome: :searching } }
pub fn Inquiry.unavailable(about: Project) -> Inquiry { Inquiry { about, outcome: :unavailable } }

pub fn Inquiry.answered(answer: Answer) -> Inquiry {
  about = Project { home: answer.route.home, sofa: answer.sofa }
  if about.home.overlapping_doors() is not none { return Inquiry { about, outcome: :not_found } }
  Inquiry { about, outcome: :found, found: answer }
}

pub fn Inquiry.searched(about: Project, allowed: Allowed, proposal: Proposal?) -> Inquiry {
  // A failure keeps only the question. It's the same whatever was allowed, proposed or refused.
  claim match result.found {
    some(answer) => result.about == about and answer.allowed == allowed
    none => identical(result, Inquiry { about, outcome: :not_found })
  }

  if proposal is some(Proposal { legs, poses })
      and Answer.check(about.home, about.sofa, allowed, legs, poses) is some(answer) {
    return Inquiry.answered(answer)
  }

  Inquiry { about, outcome: :not_found }
}

pub fn Inquiry.status(self, current: Project, typing: Typing) -> Status {
  claim result
    == if @about == current and says_the_same(typing, current) { @outcome } else { :unasked }

  if @about == current and typing.agrees_with(current) { @outcome } else { :unasked }
}

pub fn Inquiry.answer(self, current: Project, typing: Typing) -> Answer? {
  claim (result is not none) == (@status(current, typing) == :found)
  claim if result is some(answer) {
    answer.route.home == current.home
      and answer.sofa == current.sofa
      and says_the_same(typing, current)
  }

  if @status(current, typing) == :found { @found } else { none }
}
