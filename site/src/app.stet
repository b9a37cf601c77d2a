import notices { Notices }
import widgets/toasts
import widgets/tooltips
import ./book { Book }
import ./controls { Controls }
import ./collection
import ./dinner
import ./gong { Gong }
import ./herd { Herd }
import ./keys
import ./options { Options }
import ./speaker { BrowserSpeaker, Speaker }
import ./stage { Stage }

// The gong and the grains move on only through `dinner.advance`, whose claims say how.
claim never uses Gong.ring except [dinner.advance]
claim never uses Herd.advance except [dinner.advance]

// Only the book is saved, and nothing is sent anywhere.
claim never uses Storage.set except [collection.save]
claim never uses network

with Speaker = BrowserSpeaker {}

view Page() {
  <main class="dinner dark" on.keydown={keys.press(event, keys.anywhere)}>
    <header>
      <h1>"Stampede " <small>"on the"</small> " Gong"</h1>
      <p>"Rub the edge, and the seeds race for the lines that stay still."</p>
    </header>
    <Stage/>
    <Controls/>
    <Options/>
    <Book/>
    <tooltips.Tooltips/>
    <div class="notices"><Notices/><Notices status/></div>
    <toasts.ToastList/>
  </main>
}
