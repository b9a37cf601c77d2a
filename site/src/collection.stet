// The figures that the guest has drawn, which are kept between visits.
import json { Json }
import storage
import widgets/toasts
import ./dinner
import ./discovery
import ./outline
import ./patterns { Pattern }

const time_between_looks = 400ms

// Patterns are saved by name, so that a book outlasts any change to the set.
data Saved { drawn: List<Text> = [] }
Saved is Json

live saved = storage.slot("figures", Saved {})

pub live drawn = Pattern.all.filter(pattern => @saved.value.drawn.has(pattern.name))

// In the order of `Pattern.all`.
pub live outlines = Pattern.all.map(pattern => outline.still_lines(dinner.atlas.shape(pattern)))

task watch_for_figures {
  loop {
    await sleep(time_between_looks)
    pattern = dinner.plate.loudest() else continue
    if @drawn.has(pattern) { continue }
    lines = @outlines[Int(pattern)]
    if discovery.is_drawn(dinner.grains.grains, dinner.atlas.shape(pattern), lines) { add(pattern) }
  }
}

fn add(pattern: Pattern) {
  @saved.change(it => it.drawn.push(pattern.name))
  if @drawn.size == Pattern.all.size {
    toasts.show("{pattern.title} completes your book. Dinner is served!", kind: :success)
  } else {
    toasts.show("{pattern.title} is in your book.", kind: :success, duration: 3s)
  }
}
