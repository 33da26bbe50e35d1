// The replay's controls, over a graph of the room to spare at each step.
import icons { Icon }
import ../rules/answer { Answer }
import ../state/replay

// The graph is this many millimeters high, and wider gaps are drawn at its top.
const graph_height = 150

pub view Timeline(answer: Answer) {
  <div class="timeline">
    <Caption answer={answer}/>
    <button
      class="primary icon play"
      aria-label={if replay.is_playing { "Pause" } else { "Play" }}
      on.click={replay.toggle()}
    >
      <Icon name={if replay.is_playing { icons.pause } else { icons.play }}/>
    </button>
    <div class="track">
      <Graph answer={answer}/>
      <input
        type="range"
        aria-label="Replay position"
        min="0"
        max={answer.last_step()}
        value={replay.step}
        on.input={replay.seek(value)}
      />
    </div>
    <footer>
      <small class="muted">"Room to spare along the way, up to {graph_height / 10} cm"</small>
      <button class="link" on.click={replay.show_tightest()}>"Go to the tightest moment"</button>
    </footer>
  </div>
}

view Caption(answer: Answer) {
  is_tightest = replay.position == answer.tightest.steps_done()
  gap = if is_tightest { answer.tightest.gap } else { answer.gaps.get(replay.step) else return }

  <header>
    <strong id="caption">
      {answer.directions.last_where(it => it.start <= replay.step)?.text else "Start here."}
    </strong>
    <span id="spare" class="muted">
      "{gap.width()} from {gap.cause.describe(answer.route.home)}"
    </span>
  </header>
}

view Graph(answer: Answer) {
  (width, tightest) = (max(1, answer.last_step()), answer.tightest.steps_done())

  <svg viewBox="0 0 {width} {graph_height}" preserveAspectRatio="none" aria-hidden="true">
    <polygon id="gaps" points="0,{graph_height} {profile(answer)}{width},{graph_height}"/>
    <line id="tightest-line" x1={tightest} x2={tightest} y1="0" y2={graph_height}/>
  </svg>
}

fn profile(answer: Answer) -> Text {
  var points = ""
  for step, gap in answer.gaps {
    points.add("{step},{max(0, graph_height - gap.millimeters)} ")
  }

  points
}
