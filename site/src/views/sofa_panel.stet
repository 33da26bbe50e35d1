import ../rules/examples { SofaExample }
import ../rules/sofa { Measure, Sofa }
import ../state/project
import ./field { Field }
import ./sofa_diagram { SofaDiagram }

pub view SofaPanel() {
  sofa = project.sofa

  <div class="segmented" role="group" aria-label="Typical sofas">
    for example in SofaExample.all {
      <button aria-pressed={sofa == example.sofa()} on.click={project.set_sofa(example.sofa())}>
        {example.label}
      </button>
    }
  </div>
  <div class="fields">
    <Measurement
      label="Length"
      amount={sofa.length}
      on.enter={project.set_sofa(Sofa { ..project.sofa, length: value })}
    />
    <Measurement
      label="Depth"
      amount={sofa.depth}
      on.enter={project.set_sofa(Sofa { ..project.sofa, depth: value })}
    />
    <Measurement
      label="Height with legs"
      amount={sofa.height}
      on.enter={project.set_sofa(Sofa { ..project.sofa, height: value })}
    />
    <Measurement
      label="Height without legs"
      amount={sofa.height_without_legs}
      on.enter={project.set_sofa(Sofa { ..project.sofa, height_without_legs: value })}
    />
    <Measurement
      label="Arm height with legs"
      amount={sofa.arm_height}
      on.enter={project.set_sofa(Sofa { ..project.sofa, arm_height: value })}
    />
    <Measurement
      label="Back thickness"
      amount={sofa.back_thickness}
      on.enter={project.set_sofa(Sofa { ..project.sofa, back_thickness: value })}
    />
  </div>
  if sofa.problem() is some(problem) {
    <p class="alert danger" role="alert">{problem}</p>
  } else {
    <SofaDiagram sofa={sofa}/>
  }
  <small>
    "Measure at the widest points, without loose cushions. If the legs don’t unscrew, give the same height twice. "
    "For a wardrobe or any other box, make the arms as high as the whole thing."
  </small>
}

view Measurement(label: Str, amount: Measure, on.enter: Measure) {
  <Field label={label}>
    <input inputmode="numeric" aria-label={label} value={amount} on.change={on.enter(value)}/>
  </Field>
}
