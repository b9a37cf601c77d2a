// The figures that the guest has drawn and the marks that they've rolled, which are kept between
// visits.
import json { Json }
import storage
import widgets/toasts
import ./contact { margin }
import ./dinner
import ./discovery
import ./gong
import ./patterns { Pattern }
import ./saving { Listing }

const time_between_looks = 400ms

// Patterns are saved by name, so that a book outlasts any change to the set.
data SavedFigures { drawn: List<Text> = [] }
SavedFigures is Json

SavedFigures is Listing {
  fn names(self) -> [Text] { @drawn }
  fn include(edit self, names: [Text]) { saving.include(edit @drawn, names) }
}

data SavedMarks { rolled: List<Text> = [] }
SavedMarks is Json

SavedMarks is Listing {
  fn names(self) -> [Text] { @rolled }
  fn include(edit self, names: [Text]) { saving.include(edit @rolled, names) }
}

// A browser that's killed forgets its latest saves, except in this area. Marks have a slot of their
// own, since an earlier version's tab would drop them from the figures'.
live figures_slot = storage.slot("figures", SavedFigures {}, area: :unsent)
live marks_slot = storage.slot("marks", SavedMarks {}, area: :unsent)

// Earlier versions of the page kept the figures here. It's only read.
live inherited_slot = storage.slot("figures", SavedFigures {})

live figures = saving.shelf(@figures_slot)
live marks = saving.shelf(@marks_slot)

// A figure that has its mark counts as drawn too.
live drawn_names = @inherited_slot.value.drawn + @figures.names + @marks.names

pub live drawn = Pattern.all.filter(pattern => @drawn_names.has(pattern.name))
pub live rolled = Pattern.all.filter(pattern => @marks.names.has(pattern.name))

task watch_for_figures {
  loop {
    await sleep(time_between_looks)
    save()
    pattern = dinner.plate.loudest() else continue
    is_solo = dinner.is_solo(pattern)
    if (if is_solo { @rolled } else { @drawn }).has(pattern) { continue }
    lines = dinner.outlines[Int(pattern)]
    if discovery.is_drawn(dinner.grains.grains, dinner.atlas.shape(pattern), lines) {
      add(pattern, is_solo)
    }
  }
}

fn add(pattern: Pattern, with_mark: Bool) {
  // A figure goes in the book only once the grains have been judged to draw that very one.
  proved require discovery.is_drawn(
    dinner.grains.grains,
    dinner.atlas.shape(pattern),
    dinner.outlines[Int(pattern)],
  )

  // A mark is earned only while a roll drives that figure alone, and it isn't nearly choked.
  proved require if with_mark {
    met = gong.contacts(dinner.atlas, dinner.roll_spot, dinner.hand.places())
    dinner.is_rolling and not dinner.is_rubbing and every i, contact in met {
      if i == Int(pattern) { margin(contact) >= 100_000 } else { margin(contact) <= 0 }
    }
  }

  is_new = not @drawn.has(pattern)
  if is_new { @figures.add(pattern.name) }
  if with_mark { @marks.add(pattern.name) }
  save()
  announce(pattern, is_new, with_mark)
}

fn save() {
  @figures.save()
  @marks.save()
}

// A figure that comes with its mark has no message of its own, unless it completes the book.
fn announce(pattern: Pattern, is_new: Bool, with_mark: Bool) {
  if is_new and @drawn.size == Pattern.all.size {
    toasts.show("{pattern.title} completes your book. Dinner is served!", kind: :success)
  } else if not with_mark {
    toasts.show("{pattern.title} is in your book.", kind: :success, duration: 3s)
  }

  if with_mark and @rolled.size == Pattern.all.size {
    toasts.show("{pattern.title} completes your marks. Encore!", kind: :success)
  } else if with_mark {
    toasts.show("{pattern.title} is rolled.", kind: :success, duration: 3s)
  }
}
