import widgets/toasts
import widgets/tooltips
import ./book { Book }
import ./controls { Controls }
import ./keys
import ./options { Options }
import ./speaker { BrowserSpeaker, Speaker }
import ./stage { Stage }

with Speaker = BrowserSpeaker {}

view Page() {
  <main class="dinner dark" on.keydown={keys.press(event, keys.anywhere)}>
    <header>
      <h1>"Stampede " <small>"on the"</small> " Gong"</h1>
      <p>"Rub the edge, and the seeds race for the lines that stay still."</p>
    </header>
    <Stage/>
    <Controls/>
    <Options/>
    <Book/>
    <tooltips.Tooltips/>
    <toasts.ToastList/>
  </main>
}
