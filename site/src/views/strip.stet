// The strip under the large picture, which asks the question and then plays the answer.
import icons { Icon }
import ../editing/field_words { label_of }
import ../state/editor
import ../state/entries
import ../state/finder
import ../state/project
import ../state/stage
import ./progress { Progress }
import ./timeline { Timeline }

live problem: Text? = if entries.first_refused is some(refused) {
  owner = refused.item()?.name(project.home) else "the sofa"
  "Check “{label_of(refused, project.home)}” for {owner}."
} else {
  project.problem
}

// While a field is refused, the button leads to that field instead.
fn find_a_way() {
  if entries.first_refused is some(refused) {
    if refused.item() is some(item) { editor.select(item) }
    stage.open(if refused is :sofa(_) { :sofa } else { :home })
    Window.focus("refused")
  } else {
    stage.open(:search)
    finder.start()
  }
}

pub view Strip() {
  <section id="strip" class="strip" aria-label="Search and replay" tabindex="-1">
    if stage.section == :by_hand and @problem is none {
      <Progress/>
    } else if finder.found is some(answer) {
      <Timeline answer={answer}/>
    } else {
      <Question/>
    }
  </section>
}

view Question() {
  (home, sofa) = (project.home, project.sofa)

  <p class="question">
    "Will a {sofa.length} × {sofa.depth} × {sofa.height} cm sofa get from {home.room_name(home.start)} to {home.room_name(home.goal)}?"
  </p>
  <div class="row">
    if finder.status == :searching {
      <span class="spinner"></span>
      "Sliding, turning and upending…"
      <button on.click={finder.cancel()}>"Stop"</button>
    } else {
      <button class="primary find" disabled={project.problem is not none} on.click={find_a_way()}>
        <Icon name={icons.route}/>"Find a way in"
      </button>
      if @problem is some(problem) {
        <span id="problem" class="danger">{problem}</span>
      } else {
        <button class="find" on.click={stage.open(:by_hand)}>
          <Icon name={icons.hand}/>"Steer it myself"
        </button>
      }
    }
  </div>
}
