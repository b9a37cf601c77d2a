// Keeps a list of names in the browser, and only ever adds to it. Figures and marks each have one.
import json { Json }
import storage

// A saved value that holds such a list.
pub trait Listing {
  names(self) -> [Text] uses nothing
  include(edit self, names: [Text]) uses nothing
}

pub fn include(edit kept: List<Text>, names: [Text]) {
  // Saving never takes a figure or a mark out of the book, even one that this version doesn't know.
  claim every name in old kept { kept.has(name) }
  claim every name in names { kept.has(name) }

  // Nor does it make one up.
  claim every name in kept { (old kept).has(name) or names.has(name) }

  kept += names.filter(name => not kept.has(name))
}

// The names that are saved in a slot, and those that are on their way there.
pub helper shelf<T: Listing + Json + Copy + Owned>(slot: storage.slot<T>) {
  // A save can fail, or be undone by another tab, so what this visit has earned is remembered too.
  var earned: List<Text> = []

  pub live names = slot.value.names() + @earned
  live is_saved = not slot.has_failed and @earned.all(name => slot.value.names().has(name))

  pub fn add(name: Str) { @earned.push(name) }

  // A slot that has nothing to add is left alone, since a newer version may have written it.
  pub fn save() {
    if @is_saved { return }
    unsaved = copy @earned
    slot.change(it => it.include(unsaved))
  }
}
