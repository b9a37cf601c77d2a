// The book of figures, which also shows how each pattern is faring as the gong is played.
import icons { Icon }
import widgets/tabs
import ./collection
import ./contact { full }
import ./dinner
import ./help
import ./hint { Side }
import ./outline
import ./patterns { Pattern }
import ./words

// No pattern moves much more than this at the rim, so it makes a full bar.
const greatest_favor = full * 13 / 10

pub view Book() {
  <section class="book">
    <h2 class="spread">
      "Figures "
      <small>
        "{collection.drawn.size} of {Pattern.all.size} drawn, {collection.rolled.size} rolled"
      </small>
    </h2>
    <ul>
      for pattern in Pattern.all { <li><Entry pattern={pattern}/></li> }
    </ul>
    <div aria-live="polite">
      if hint.wanted is some(pattern) {
        <Hint pattern={pattern}/>
      } else {
        <p class="advice">
          if dinner.is_rolling {
            "A bar shows how much your roll favors that pattern. Leave just one for its mark. "
          } else {
            "A bar shows how much your rub favors that pattern, and the longest wins. "
          }
          "A cross means that a finger has killed it. "
          <strong>"Choose a figure for a hint."</strong>
        </p>
      }
    </div>
  </section>
}

view Hint(pattern: Pattern) {
  <div class="hint">
    <div class="spread">
      <h3>{pattern.title}</h3>
      <tabs.Tabs
        id="sides"
        aria-label="Ways to play it"
        items={Side.all}
        selected={hint.side}
        on.select={hint.turn_to(value)}
      >
        view label(side) { {side.title} }
      </tabs.Tabs>
    </div>
    <tabs.Panel id="sides">
      <p>
        if hint.is_met {
          "That’s the one. Watch them run."
        } else {
          {words.directions(hint.recipe, dinner.needs_pressure, dinner.needs_grains)}
        }
      </p>
      <div class="pair">
        match hint.side {
          :rub => <SetUpButton pattern={pattern}/>
          :roll => <RollButton/>
        }
        <button on.click={hint.put_away()}>"Put away"</button>
      </div>
    </tabs.Panel>
  </div>
}

view SetUpButton(pattern: Pattern) {
  <button
    disabled={hint.is_met}
    on.click={
      hint.follow()
      help.start_for_a_figure(pattern)
    }
  >
    "Set it up for me"
  </button>
}

// It's one button for both jobs, so that it keeps the focus.
view RollButton() {
  <button
    disabled={hint.is_met or hint.next_ring is none}
    on.click={if hint.is_roll_in_place { hint.show_finger() } else { hint.start_roll() }}
  >
    if hint.is_roll_in_place { "Show me a finger" } else { "Start the roll" }
  </button>
}

view Entry(pattern: Pattern) {
  live path = outline.svg_path(dinner.outlines[Int(pattern)])
  live contact = dinner.contacts[Int(pattern)]
  live favor_percent = (100 * @contact.favor() / greatest_favor).clamp(0, 100)
  live is_drawn = collection.drawn.has(pattern)
  live is_rolled = collection.rolled.has(pattern)

  // This is rounded, so that the entry isn't restyled in every frame.
  live glow = dinner.plate.level(pattern).round_to(1)

  <button
    class="plain entry"
    class.drawn={@is_drawn}
    class.killed={@contact.is_killed()}
    class.driven={dinner.chord.has(pattern)}
    aria-label={words.entry(pattern, @is_drawn, @is_rolled)}
    aria-pressed={hint.wanted == pattern}
    on.click={hint.toggle(pattern)}
    data-tip={pattern.title}
    style.--glow={@glow}
  >
    <svg viewBox="-1 -1 2 2" aria-hidden="true"><path d={@path}/></svg>
    if @is_rolled { <span class="mark"><Icon name={icons.gavel}/></span> }
    <span class="bar"><span style.width="{@favor_percent}%"></span></span>
  </button>
}
