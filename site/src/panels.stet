// The panels that report on the road, the weather and the flakes.
import ./draw/cut { tint }
import ./readout { Layer, Readout, centimeters, clock_time }
import ./rules/road

pub view RoadReport(readout: Readout) {
  <section class="panel report">
    <header>
      <h2 role="status" class.closed={readout.is_road_closed}>
        if readout.is_road_closed { "Road closed" } else { "Road open" }
      </h2>
      if not readout.is_over {
        <p role="timer">"{clock_time(readout.seconds_left)} left"</p>
      }
    </header>
    <progress aria-label="Snow on the road" max={road.limit} value={readout.road_depth}></progress>
    <p class="depth">
      "Deepest {centimeters(readout.road_depth)}, limit {centimeters(road.limit)}"
    </p>
    <p class="aside score">"Open for {readout.percent_open}% of the winter."</p>
    if not readout.is_over {
      <p class="weather">{readout.weather}</p>
      <p class="aside">{readout.forecast}</p>
    }
    // A screen reader only announces a change to a status that was already on the page.
    <p class="ending" role="status">
      if readout.is_over {
        "The winter is over. The road was open for {readout.percent_open}% of it."
      }
    </p>
  </section>
}

pub view Ledger(readout: Readout) {
  <dl class="panel ledger">
    <Count label="Flakes airborne" flakes={readout.airborne}/>
    <Count label="Lying" flakes={readout.lying}/>
    <Count label="Counted out" flakes={readout.counted_out}/>
    <Count label="Blew in" flakes={readout.blown_in}/>
  </dl>
}

view Count(label: Str, flakes: Int) {
  <div><dt>{label}</dt><dd>{flakes.with_commas()}</dd></div>
}

pub view Stripes(layers: [Layer], on.close) {
  <section class="panel stripes">
    <header>
      <h2>"{layers.size.with_noun("stripe", "stripes")} at the flag"</h2>
      <button class="ghost small" on.click={on.close()}>"Fill in"</button>
    </header>
    if layers.is_empty() { <p class="aside">"The ground is bare here."</p> }
    <ol>
      for layer in layers.reversed() {
        color = tint(layer.storm)
        <li>
          <span
            class="swatch"
            style.background-color="rgb({color >> 16} {(color >> 8) & 255} {color & 255})"
          ></span>
          "Storm {layer.storm}: {centimeters(layer.flakes)} of {layer.grade.name}"
        </li>
      }
    </ol>
  </section>
}
