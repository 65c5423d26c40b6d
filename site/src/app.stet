// The page: it passes input to the world, steps it 60 times a second, and draws it on each frame.
import browser
import gpu
import graphics
import widgets/dialog
import widgets/toasts
import widgets/tooltips
import ./choices
import ./draw/camera { Edge }
import ./help
import ./input
import ./marks { EdgeMark }
import ./panels { Ledger, RoadReport, Stripes }
import ./readout { Readout }
import ./rules/snow { Snow }
import ./sim/autumn
import ./sim/flight
import ./sim/traffic
import ./sim/winter { Winter }
import ./toolbar { Toolbar }
import ./world { World }

// Nothing on the page goes around these functions, whose claims say when they may change the snow.
claim never uses Snow.blow_in except [flight.blow_in, autumn.snow]
claim never uses Snow.steer except [flight.advance]
claim never uses Snow.strike except [flight.advance]
claim never uses Snow.settle except [flight.advance, autumn.snow]
claim never uses Snow.begin_storm except [Winter.step, autumn.snow]
claim never uses Snow.plough except [traffic.Traffic.step]

// No input can take a step of its own, which would move the clock and the weather's timetable.
claim never uses Winter.step except [World.step]
claim never uses World.step except [play]

const step_seconds = 1.0 / 60.0

var screen: HTMLCanvasElement? = none
var has_gpu: Bool? = none
var latest: Readout? = none
var marked_edges: List<Edge> = []

// A browser may take its GPU away, as after a long sleep, and then have none for a while.
task find_gpu {
  loop {
    @has_gpu = await gpu.start()
    if @has_gpu == true {
      await gpu.lost()
      @has_gpu = none
    }

    await sleep(2s)
  }
}

// The whole winter is kept on the CPU, so it only has to wait while there's no GPU.
task play {
  run while @screen is some(canvas)

  var world = World.new(1)
  var last_frame = await Window.next_frame(), unspent = step_seconds / 4.0
  loop {
    now = await Window.next_frame()
    elapsed = (now - replace(edit last_frame, now)) / 1000.0
    if @has_gpu != true { continue }

    graphics.resize_to_display(canvas, most_pixels: 2_500_000)
    world.resize(F32(canvas.width) / F32(max(canvas.height, 1)))
    input.deliver(edit world)

    // Steps are all the same length. A hidden tab gets no frames, so the gap is limited.
    unspent = min(unspent + elapsed, 4.25 * step_seconds)
    while unspent >= step_seconds {
      for _ in 0..choices.pace.steps { world.step(F32(step_seconds)) }
      unspent -= step_seconds
    }

    world.draw(canvas)
    @latest = world.readout()
    @marked_edges = world.edges_with_more()
  }
}

view Page() {
  <main class="dark" on.keydown={input.press_key(event)} on.pointerup={input.lift_elsewhere(event)}>
    <canvas
      role="img"
      aria-label="Snow blows across the fields and the road of an Arctic village, under a low sun."
      on.mount={@screen = element}
      on.pointerdown={input.press_on_field(event)}
      on.pointermove={input.move_on_field(event)}
      on.pointerup={input.lift_on_field(event)}
      on.pointercancel={input.cancel_press(event)}
      on.pointerleave={input.drop_aim()}
      on.wheel={input.turn_wheel(event)}
    ></canvas>
    if @has_gpu == false {
      <p class="panel notice">"This page needs WebGPU."</p>
    } else if @latest is some(readout) {
      <RoadReport readout={readout}/>
      <Ledger readout={readout}/>
      if readout.layers is some(layers) {
        <Stripes layers={layers} on.close={input.order(:fill_cut)}/>
      }
      for edge in @marked_edges { <EdgeMark edge={edge}/> }
      <Toolbar readout={readout}/>
    }
    <help.Help/>
    <dialog.ConfirmDialog/>
    <toasts.ToastList/>
    <tooltips.Tooltips/>
  </main>
}
