import widgets/toasts
import widgets/tooltips
import ./book { Book }
import ./controls { Controls }
import ./speaker { BrowserSpeaker, Speaker }
import ./stage { Stage }

with Speaker = BrowserSpeaker {}

view Page() {
  <main class="dinner dark">
    <header>
      <h1>"Stampede " <small>"on the"</small> " Gong"</h1>
      <p>"Rub the edge, and the seeds race for the lines that stay still."</p>
    </header>
    <Stage/>
    <Controls/>
    <Book/>
    <tooltips.Tooltips/>
    <toasts.ToastList/>
  </main>
}
