import ../editing/measurements { SofaPart }
import ../rules/examples { SofaExample }
import ../state/project
import ./field { Field, UnitsHint }
import ./sofa_diagram { SofaDiagram }

pub view SofaPanel() {
  sofa = project.sofa

  <div class="segmented" role="group" aria-label="Typical sofas">
    for example in SofaExample.all {
      <button aria-pressed={sofa == example.sofa()} on.click={project.replace_sofa(example.sofa())}>
        {example.label}
      </button>
    }
  </div>
  <div class="fields">
    for part in SofaPart.all { <Field of={:sofa(part)}/> }
    <UnitsHint/>
  </div>
  if sofa.problem() is some(problem) {
    <p class="alert danger" role="alert">{problem}</p>
  } else {
    <SofaDiagram sofa={sofa}/>
  }
  <small>
    "Measure at the widest points, without loose cushions. If the legs don’t unscrew, give the same height twice. "
    "For a wardrobe or any other box, make the arms as high as the whole thing."
  </small>
}
