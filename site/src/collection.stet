// The figures that the guest has drawn and the marks that they've rolled, which are kept between
// visits.
import json { Json }
import storage
import widgets/toasts
import ./contact { margin }
import ./dinner
import ./discovery
import ./gong
import ./patterns { Pattern }

const time_between_looks = 400ms

// Patterns are saved by name, so that a book outlasts any change to the set.
data Saved { drawn: List<Text> = [] }
Saved is Json

data SavedMarks { rolled: List<Text> = [] }
SavedMarks is Json

fn include(edit kept: List<Text>, names: [Text]) {
  // Saving never takes a figure or a mark out of the book, even one that this version doesn't know.
  claim every name in old kept { kept.has(name) }
  claim every name in names { kept.has(name) }

  // Nor does it make one up.
  claim every name in kept { (old kept).has(name) or names.has(name) }

  kept += names.filter(name => not kept.has(name))
}

// A browser that's killed forgets its latest saves, except in this area.
live saved = storage.slot("figures", Saved {}, area: :unsent)

// Marks have a slot of their own, since an earlier version's tab would drop them from the figures'.
live saved_marks = storage.slot("marks", SavedMarks {}, area: :unsent)

// Earlier versions of the page kept the book here. It's only read.
live inherited = storage.slot("figures", Saved {})

// A save can fail, or be undone by another tab, so this visit's figures and marks are remembered
// too.
var earned: List<Text> = []
var earned_marks: List<Text> = []

live marks = @saved_marks.value.rolled + @earned_marks
live names = @inherited.value.drawn + @saved.value.drawn + @earned + @marks
live are_figures_saved = not @saved.has_failed and @earned.all(name => @saved.value.drawn.has(name))

live are_marks_saved =
  not @saved_marks.has_failed and @earned_marks.all(name => @saved_marks.value.rolled.has(name))

pub live drawn = Pattern.all.filter(pattern => @names.has(pattern.name))
pub live rolled = Pattern.all.filter(pattern => @marks.has(pattern.name))

task watch_for_figures {
  loop {
    await sleep(time_between_looks)
    save()
    pattern = dinner.plate.loudest() else continue
    is_solo = dinner.is_solo(pattern)
    if (if is_solo { @rolled } else { @drawn }).has(pattern) { continue }
    lines = dinner.outlines[Int(pattern)]
    if discovery.is_drawn(dinner.grains.grains, dinner.atlas.shape(pattern), lines) {
      add(pattern, is_solo)
    }
  }
}

fn add(pattern: Pattern, with_mark: Bool) {
  // A figure goes in the book only once the grains have been judged to draw that very one.
  proved require discovery.is_drawn(
    dinner.grains.grains,
    dinner.atlas.shape(pattern),
    dinner.outlines[Int(pattern)],
  )

  // A mark is earned only while a roll drives that figure alone, and it isn't nearly choked.
  proved require if with_mark {
    met = gong.contacts(dinner.atlas, dinner.roll_spot, dinner.hand.places())
    dinner.is_rolling and not dinner.is_rubbing and every i, contact in met {
      if i == Int(pattern) { margin(contact) >= 100_000 } else { margin(contact) <= 0 }
    }
  }

  is_new = not @drawn.has(pattern)
  if is_new { @earned.push(pattern.name) }
  if with_mark { @earned_marks.push(pattern.name) }
  save()
  if is_new and @drawn.size == Pattern.all.size {
    toasts.show("{pattern.title} completes your book. Dinner is served!", kind: :success)
  } else if not with_mark {
    toasts.show("{pattern.title} is in your book.", kind: :success, duration: 3s)
  }

  if with_mark { announce_mark(pattern) }
}

fn announce_mark(pattern: Pattern) {
  if @rolled.size == Pattern.all.size {
    toasts.show("{pattern.title} completes your marks. Encore!", kind: :success)
  } else {
    toasts.show("{pattern.title} is rolled.", kind: :success, duration: 3s)
  }
}

// A slot that has nothing to add is left alone, since a newer version may have written it.
fn save() {
  (figures, new_marks) = (copy @earned, copy @earned_marks)
  if not @are_figures_saved { @saved.change(it => include(edit it.drawn, figures)) }
  if not @are_marks_saved {
    @saved_marks.change(it => include(edit it.rolled, new_marks))
  }
}
