import widgets/toasts
import ./dinner
import ./stage { Stage }

view Page() {
  <main class="dinner dark">
    <header>
      <h1>"Stampede " <small>"on the"</small> " Gong"</h1>
      <p>"Rub the edge, and the seeds race for the lines that stay still."</p>
    </header>
    <Stage/>
    <div class="controls"><Tally/></div>
    <toasts.ToastList/>
  </main>
}

view Tally() {
  <dl class="tally">
    <div><dt>"On the gong"</dt><dd>{dinner.tally.on_gong.with_commas()}</dd></div>
    <div><dt>"Spilled"</dt><dd>{dinner.tally.spilled.with_commas()}</dd></div>
    <div><dt>"Poured"</dt><dd>{dinner.tally.poured.with_commas()}</dd></div>
  </dl>
}
