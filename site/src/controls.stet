// The controls beside the gong.
import icons { Icon }
import ./dinner
import ./tools { Tool }

pub view Controls() {
  <div class="controls">
    <Tools/>
    <Bow/>
    <Grains/>
  </div>
}

view Tools() {
  <section class="tools">
    <h2>"On the face"</h2>
    <div role="group" aria-label="Tools">
      for tool in Tool.all {
        <button aria-pressed={dinner.tool == tool} on.click={dinner.pick_up(tool)}>
          match tool {
            :finger => <Icon name={icons.pointer}/>
            :mallet => <Icon name={icons.gavel}/>
            else => <span class="heap heap-{tool.name}"></span>
          }
          {tool.title}
        </button>
      }
    </div>
    <p class="advice">{dinner.tool.advice}</p>
    <button on.click={dinner.toggle_roll(dinner.roll_spot)}>
      if dinner.is_rolling { "Stop the roll" } else { "Roll the mallet" }
    </button>
  </section>
}

view Bow() {
  <section>
    <h2>"On the rim"</h2>
    <p class="advice">"Drag the bow from notch to notch."</p>
    <label>
      <span class="spread">"Pressure" <output>"{dinner.pressure}%"</output></span>
      <input
        type="range"
        aria-label="Pressure"
        min="5"
        max="100"
        step="5"
        value={dinner.pressure}
        on.input={dinner.set_pressure(value)}
      />
    </label>
    <div class="pair">
      <button on.click={dinner.toggle_bow()}>
        if dinner.is_rubbing { "Lift the bow" } else { "Rub the rim" }
      </button>
      <button disabled={dinner.hand.fingers.is_empty()} on.click={dinner.lift_all_fingers()}>
        "Lift fingers"
      </button>
    </div>
  </section>
}

view Grains() {
  <section>
    <h2>"Grains"</h2>
    <dl class="tally">
      <div><dt>"On the gong"</dt><dd>{dinner.tally.on_gong.with_commas()}</dd></div>
      <div><dt>"Spilled"</dt><dd>{dinner.tally.spilled.with_commas()}</dd></div>
      <div><dt>"Poured"</dt><dd>{dinner.tally.poured.with_commas()}</dd></div>
    </dl>
    <div class="pair">
      <button on.click={dinner.scatter_afresh()}>"Scatter afresh"</button>
      <button disabled={dinner.tally.poured == 0} on.click={dinner.clear_away()}>
        "Clear away"
      </button>
    </div>
  </section>
}
