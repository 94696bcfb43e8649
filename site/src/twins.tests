// For a test that plays a game twice, with one difference that shouldn't matter.
import test_tabs { BrowserTab }
import ./playing { open_muted, text_of }

// They're in separate browsers, so each has a save of its own.
pub data Twins { tab: BrowserTab, twin: BrowserTab }

pub fn open_twins(address: Str, frame_rate: Int, size: (Int, Int)? = none) -> Twins {
  Twins {
    tab: open_muted(address, size: size, frame_rate: frame_rate, browser: "one"),
    twin: open_muted(address, size: size, frame_rate: frame_rate, browser: "other"),
  }
}

pub fn Twins.in_both(self, steps: fn(BrowserTab)) {
  for either in [@tab, @twin] { steps(either) }
}

pub fn Twins.click(self, control: Str) { @in_both(tab => tab.click(control)) }

pub fn Twins.expect_alike(self) { expect all_about(@tab) == all_about(@twin) }

// The page, the writing on the map and what's picked there, and the save.
fn all_about(tab: BrowserTab) -> (Text, Text, Text?) {
  (
    tab.screen(),
    text_of(tab, ".map text, .map [aria-pressed=true]"),
    tab.stored(:unsent, "progress"),
  )
}
