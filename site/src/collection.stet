// The figures that the guest has drawn, which are kept between visits.
import json { Json }
import storage
import widgets/toasts
import ./dinner
import ./discovery
import ./outline
import ./patterns { Pattern }

const time_between_looks = 400ms

// Patterns are saved by name, so that a book outlasts any change to the set.
data Saved { drawn: List<Text> = [] }
Saved is Json

fn Saved.include(edit self, names: [Text]) {
  // Saving never takes a figure out of the book, even one that this version doesn't know.
  claim every name in old @drawn { @drawn.has(name) }
  claim every name in names { @drawn.has(name) }

  @drawn += names.filter(name => not @drawn.has(name))
}

// A browser that's killed forgets its latest saves, except in this area.
live saved = storage.slot("figures", Saved {}, area: :unsent)

// Earlier versions of the page kept the book here. It's only read.
live inherited = storage.slot("figures", Saved {})

// A save can fail, or be undone by another tab, so this visit's figures are remembered too.
var earned: List<Text> = []

live names = @inherited.value.drawn + @saved.value.drawn + @earned
live is_saved = not @saved.has_failed and @earned.all(name => @saved.value.drawn.has(name))

pub live drawn = Pattern.all.filter(pattern => @names.has(pattern.name))

// In the order of `Pattern.all`.
pub live outlines = Pattern.all.map(pattern => outline.still_lines(dinner.atlas.shape(pattern)))

task watch_for_figures {
  loop {
    await sleep(time_between_looks)
    if not @is_saved { save() }
    pattern = dinner.plate.loudest() else continue
    if @drawn.has(pattern) { continue }
    lines = @outlines[Int(pattern)]
    if discovery.is_drawn(dinner.grains.grains, dinner.atlas.shape(pattern), lines) { add(pattern) }
  }
}

fn add(pattern: Pattern) {
  // A figure goes in the book only once the grains have been judged to draw that very one.
  proved require discovery.is_drawn(
    dinner.grains.grains,
    dinner.atlas.shape(pattern),
    @outlines[Int(pattern)],
  )

  @earned.push(pattern.name)
  save()
  if @drawn.size == Pattern.all.size {
    toasts.show("{pattern.title} completes your book. Dinner is served!", kind: :success)
  } else {
    toasts.show("{pattern.title} is in your book.", kind: :success, duration: 3s)
  }
}

fn save() {
  latest = copy @earned
  @saved.change(it => it.include(latest))
}
