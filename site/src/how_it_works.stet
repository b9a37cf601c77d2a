// The dialog that explains the page.
import widgets/dialog
import widgets/shortcuts
import ./keys

pub view HowItWorks(on.close) {
  <dialog.Dialog class="help" aria-label="How it works" on.close={on.close()}>
    <div class="spread">
      <h2>"How it works"</h2>
      <button on.click={on.close()}>"Close"</button>
    </div>
    <p>
      "A ringing plate doesn’t move all over. It flexes in a pattern, with lines that stay still "
      "between the parts that rise and fall. A grain hops wherever the shaking is strong enough, "
      "and stops where it isn’t, so the grains end up drawing those lines. Ernst Chladni published "
      "the trick in 1787, with sand and a violin bow."
    </p>
    <p>
      "This gong has twenty patterns, simplified from the real thing. The bow favors those that "
      "move most where it rubs. A finger kills those that move beneath it, and spares any that "
      "have a still line there. Nine figures come from the bow alone, and the rest need a finger."
    </p>
    <p>
      "Hold the mallet down for a drum roll, which goes on when you let go. The bow locks on to one "
      "pattern, but a roll shares the pressure among all that move beneath it. Thin that chord, "
      "finger by finger, until one figure is left alone. Once the grains draw it, it earns a "
      "mallet mark in your book. A hint’s “Roll it” side will help."
    </p>
    <p>
      "Turn on “Slow motion” to watch the gong and the grains at a quarter of their speed. Your "
      "hands are as quick as ever, the notes keep their pitch, and figures and marks still count."
    </p>
    <div class="key-lists">
      <div>
        <h3>"Keys"</h3>
        <shortcuts.Sheet commands={keys.anywhere}/>
      </div>
      <div>
        <h3>"Once you’ve tabbed to the gong"</h3>
        <shortcuts.Sheet commands={keys.on_the_gong}/>
      </div>
    </div>
  </dialog.Dialog>
}
