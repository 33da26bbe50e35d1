import icons { Icon }
import ../rules/allowed { Allowed }
import ../rules/answer { Answer }
import ../rules/directions { place_of }
import ../state/finder
import ../state/project
import ../state/replay
import ../state/stage { Section }
import ./shut_note { ShutNote }

pub view SearchPanel() {
  <div role="status" id="verdict" class="verdict verdict-{finder.status.name}">
    match finder.status {
      :unasked => <h2>"Find out before you pay for it."</h2>
      :searching => <h2>"Looking for a way in…"</h2>
      :found => <h2>"It fits."</h2>
      :not_found => <h2>"No route was found."</h2>
      :unavailable => <h2>"The search couldn’t be loaded. Try it again."</h2>
    }
  </div>
  if finder.found is some(answer) {
    <WhatWasChecked/>
    <Preparations answer={answer}/>
    <TightestMoment answer={answer}/>
    <Directions answer={answer}/>
  }
  if finder.status == :unasked { <Introduction/> }
  if finder.status == :searching {
    <small>"A few rooms take seconds. A whole house can take a minute."</small>
  }
  <Options/>
  if finder.status == :found { <button on.click={finder.start()}>"Search again"</button> }
}

view Introduction() {
  <ol class="introduction">
    <li>
      <SectionLink section={:home}>"Draw your home"</SectionLink>
      " with its hallway, doorways and their heights."
    </li>
    <li>
      <SectionLink section={:sofa}>"Measure the sofa"</SectionLink> " with and without its legs."
    </li>
    <li>
      "Let the page search for a way in, or "
      <SectionLink section={:by_hand}>"steer it by hand"</SectionLink> "."
    </li>
  </ol>
  <small>
    "Or just press “Find a way in”, to try the home that’s shown. Your measurements stay in this browser."
  </small>
}

view SectionLink(section: Section, children: view()) {
  <button class="link" on.click={stage.open(section)}>children()</button>
}

// An answer only shows while it's about the current measurements.
view WhatWasChecked() {
  (home, sofa) = (project.home, project.sofa)

  <p id="checked">
    "A {sofa.length} × {sofa.depth} × {sofa.height} cm sofa, from {home.room_name(home.start)} to {home.room_name(home.goal)}."
  </p>
}

view Preparations(answer: Answer) {
  route = answer.route

  <section>
    <h3>"Before you lift it"</h3>
    <ul id="preparations">
      if answer.legs == :off {
        <li class="chore"><Icon name={icons.wrench}/>"Take the legs off"</li>
      } else if route.shape.leg_height > 0 {
        <li><Icon name={icons.check}/>"The legs stay on"</li>
      }
      for door in route.doors_off {
        <li class="chore">
          <Icon name={icons.door_open}/>
          <span>"Take off {route.home.door_name(door)}"</span>
          <ShutNote home={route.home} door={door}/>
        </li>
      }
      if route.doors_off.is_empty() { <li><Icon name={icons.check}/>"No door comes off"</li> }
    </ul>
  </section>
}

view TightestMoment(answer: Answer) {
  (home, gap) = (answer.route.home, answer.tightest.gap)

  <section>
    <h3>"Tightest moment"</h3>
    <button id="tightest" class="plain" on.click={replay.show_tightest()}>
      <strong>{gap.width()}</strong>
      <span>
        " from {gap.cause.describe(home)}, with the sofa in {place_of(home, answer.route.poses[answer.tightest.step])}"
      </span>
    </button>
    if gap.millimeters < 20 {
      <small>"That’s very close. Measure again, and allow for handles and baseboards."</small>
    }
  </section>
}

view Directions(answer: Answer) {
  live current = answer.directions.find_last_where(it => it.start <= replay.step)

  <section>
    <h3>"The way in"</h3>
    <ol id="directions">
      for index, direction in answer.directions key index {
        <li class.current={@current == index}>
          <button class="plain" on.click={replay.seek(direction.start)}>{direction.text}</button>
        </li>
      }
    </ol>
  </section>
}

view Options() {
  allowed = finder.allowed

  <section>
    <h3>"The search may"</h3>
    <label>
      <input
        type="checkbox"
        checked={allowed.on_back}
        on.change={finder.allow(Allowed { ..allowed, on_back: checked })}
      />
      "Carry it on its back"
    </label>
    <label>
      <input
        type="checkbox"
        checked={allowed.on_end}
        on.change={finder.allow(Allowed { ..allowed, on_end: checked })}
      />
      "Stand it on end"
    </label>
    <label>
      <input
        type="checkbox"
        checked={allowed.legs_off}
        on.change={finder.allow(Allowed { ..allowed, legs_off: checked })}
      />
      "Unscrew the legs"
    </label>
    <label>
      <input
        type="checkbox"
        checked={allowed.doors_off}
        on.change={finder.allow(Allowed { ..allowed, doors_off: checked })}
      />
      "Take doors off their hinges"
    </label>
    <label>
      <input
        type="checkbox"
        checked={allowed.lift}
        on.change={finder.allow(Allowed { ..allowed, lift: checked })}
      />
      "Lift it"
    </label>
  </section>
}
