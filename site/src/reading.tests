// How the page tests read the book of figures back from the page.
import test_tabs { BrowserTab, css }
import ./patterns { Pattern }

// A pattern's entry, or the part of it that `selector` picks out.
pub fn entry(pattern: Pattern, selector: Str = "") -> Text {
  css("[data-tip='{pattern.title}']{selector}")
}

pub fn progress(tab: BrowserTab) -> Text { tab.texts(css(".book h2 small")).join("") }

// It's in the book, and has no mark.
pub fn has_figure(tab: BrowserTab, pattern: Pattern) -> Bool {
  tab.count("{pattern.title}, drawn") == 1
}

pub fn has_mark(tab: BrowserTab, pattern: Pattern) -> Bool {
  tab.count("{pattern.title}, drawn and rolled") == 1
}

// An entry glows by its pattern's level, to the nearest tenth.
pub fn glow(tab: BrowserTab, pattern: Pattern) -> F64 {
  number_in(tab.attribute(entry(pattern), "style"), "--glow: ", ";")
    else panic("an entry has a glow")
}

// In percent.
pub fn bar(tab: BrowserTab, pattern: Pattern) -> F64 {
  number_in(tab.attribute(entry(pattern, selector: " .bar span"), "style"), "width: ", "%;")
    else panic("an entry has a bar")
}

fn number_in(style: Text?, prefix: Str, suffix: Str) -> F64? {
  whole = try style
  rest = try whole.strip_prefix(prefix)
  (try rest.strip_suffix(suffix)).to_float()
}

pub fn crossed_out(tab: BrowserTab) -> List<Pattern> { with_class(tab, "killed") }

// The patterns that are shown as part of a roll's chord.
pub fn driven(tab: BrowserTab) -> List<Pattern> { with_class(tab, "driven") }

fn with_class(tab: BrowserTab, class: Str) -> List<Pattern> {
  Pattern.all.filter(pattern => tab.count(entry(pattern, selector: ".{class}")) == 1)
}
