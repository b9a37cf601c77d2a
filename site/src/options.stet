// The switches and buttons that aren't about the gong itself.
import ./dinner
import ./how_it_works { HowItWorks }
import ./picture
import ./sound

pub view Options() {
  var is_explaining = false

  <section class="options" aria-label="Options">
    <div class="spread switches">
      <Switch is_on={sound.is_on} on.flip={sound.toggle()}>"Sound"</Switch>
      <Switch is_on={picture.shows_shaking} on.flip={picture.toggle_shaking()}>
        "Show the shaking"
      </Switch>
      <Switch is_on={dinner.is_slow} on.flip={dinner.toggle_slow_motion()}>"Slow motion"</Switch>
    </div>
    <div class="pair">
      <button on.click={picture.save()}>"Save a picture"</button>
      <button on.click={@is_explaining = true}>"How it works"</button>
    </div>
    if @is_explaining { <HowItWorks on.close={@is_explaining = false}/> }
  </section>
}

view Switch(is_on: Bool, children: view(), on.flip) {
  <label>
    <input type="checkbox" role="switch" checked={is_on} on.change={on.flip()}/>
    children()
  </label>
}
