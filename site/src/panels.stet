// The panels that report on the road, the weather, the flakes and the slats.
import ./draw/cut { tint }
import ./readout { Layer, Readout }
import ./rules/road
import ./words { centimeters, clock_time }

pub view RoadReport(readout: Readout) {
  <section class="panel report">
    <header>
      <h2 role="status" class.closed={readout.is_road_closed}>
        if readout.is_road_closed { "Road closed" } else { "Road open" }
      </h2>
      if not readout.is_over {
        <p role="timer">"{clock_time(readout.seconds_left)} left"</p>
      }
    </header>
    <progress aria-label="Snow on the road" max={road.limit} value={readout.road_depth}></progress>
    <p class="depth">
      "Deepest {centimeters(readout.road_depth)}, limit {centimeters(road.limit)}"
    </p>
    if not readout.is_over {
      <p class="aside score">"Open for {readout.percent_open}% of the winter."</p>
      <p class="weather">{words.for_weather(readout)}</p>
      <p class="aside">{words.for_forecast(readout)}</p>
    }
    // A screen reader only announces a change to a status that was already on the page.
    <p class="ending" role="status">{words.for_ending(readout)}</p>
  </section>
}

pub view Ledger(readout: Readout) {
  <section class="panel counts">
    <dl class="ledger">
      <Count label="Flakes airborne" number={readout.airborne}/>
      <Count label="Lying" number={readout.lying}/>
      <Count label="Counted out" number={readout.counted_out}/>
      <Count label="Blew in" number={readout.blown_in}/>
    </dl>
    <dl class="slats">
      <Count label="Slats delivered" number={readout.slats.delivered}/>
      <Count label="In fences" number={readout.slats.in_fences}/>
      <Count label="Lost" number={readout.slats.lost}/>
    </dl>
  </section>
}

view Count(label: Str, number: Int) {
  <div><dt>{label}</dt><dd>{number.with_commas()}</dd></div>
}

pub view Stripes(layers: [Layer], on.close) {
  <section class="panel stripes">
    <header>
      <h2>"{layers.size.with_noun("stripe", "stripes")} at the flag"</h2>
      <button class="ghost small" on.click={on.close()}>"Fill in"</button>
    </header>
    if layers.is_empty() { <p class="aside">"The ground is bare here."</p> }
    <ol>
      for layer in layers.reversed() {
        color = tint(layer.storm)
        <li>
          <span
            class="swatch"
            style.background-color="rgb({color >> 16} {(color >> 8) & 255} {color & 255})"
          ></span>
          "Storm {layer.storm}: {centimeters(layer.flakes)} of {layer.grade.name}"
        </li>
      }
    </ol>
  </section>
}
