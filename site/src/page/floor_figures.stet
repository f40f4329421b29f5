// The figures that are shown under Now, two of them with a line for the last five minutes.
import ../floor/history { most_samples }
import ./state

pub view FloorFigures() {
  live history = state.world.history
  live now = @history.sample(state.world.factory)

  <dl class="figures">
    <Figure label="Sold in the last minute" amount={@now.sales}>
      <Trend class="working" values={@history.samples.map(sample => sample.sales)} usual_top={20}/>
    </Figure>
    <Figure label="Parts waiting in bins" amount={@now.stock}>
      <Trend class="short" values={@history.samples.map(sample => sample.stock)} usual_top={200}/>
    </Figure>
    <Figure label="Riders turned away" amount={state.world.street.turned_away}></Figure>
    <Figure label="Cards on the floor" amount={@now.cards}></Figure>
  </dl>
}

view Figure(label: Str, amount: Int, children: view()) {
  <div>
    <dt>{label}</dt>
    <dd>"{amount}" children()</dd>
  </div>
}

view Trend(values: [Int], usual_top: Int, ...svg) {
  <svg viewBox="0 -1 {most_samples} 22" preserveAspectRatio="none" aria-hidden="true" ...>
    <polyline points={trend_points(values, usual_top)}/>
  </svg>
}

// The newest value is at the right edge.
fn trend_points(values: [Int], usual_top: Int) -> Text {
  top = F64(max(usual_top, values.max() else 0))
  start = most_samples - values.size
  List
    .filled_by(values.size, i => "{start + i},{(20.0 - 20.0 * F64(values[i]) / top).to_fixed(1)}")
    .join(" ")
}

expect trend_points([0, 5, 40], 10) == "58,20.0 59,17.5 60,0.0"
