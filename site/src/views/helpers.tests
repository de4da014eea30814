// Helps any test of the page.
import codec
import test_tabs { BrowserTab, TestFile, becomes_true, css, open_blank_tab }
import ../audio/output { Output }
import ../audio/synth { Orders, Score }
import ../music/design { Design }
import ../music/link

// Takes orders, and has no clock of its own.
pub data QuietOutput {}

pub QuietOutput is Output {
  fn unlock(self) {}

  fn send(self, _orders: Orders) -> Output.send { :asleep }
}

pub fn link_to(design: Design) -> Text { "/#{link.encode(design)}" }

// This is for a link that today's page wouldn't write.
pub fn link_to_json(text: Str) -> Text { "/#{codec.base64_url(text)}" }

// Clicks Copy link, and gives an address that a tab can visit.
pub fn link_from(tab: BrowserTab) -> Text {
  tab.click("Copy link")
  "/#" + (tab.copied()?.cut('#').1 else panic("No link was copied."))
}

pub fn open_on_phone() -> BrowserTab {
  tab = open_blank_tab()
  tab.add_touch_screen()
  tab.resize(390, 700)
  tab.visit("/")
  tab
}

// Puts a finger down `share` of the way along the target, and moves it to each offset from there,
// in pixels. Returns whether that scrolled the page.
pub fn swipe(tab: BrowserTab, target: Str, share: F64, offsets: [(F64, F64)]) -> ignorable Bool {
  tab.hover(target)
  box = tab.bounding_box(target)
  tab.scroll_by(target, 0.0, box.y - 450.0)  // This leaves room to move either way.
  (x, y) = (box.width * share, box.height / 2.0)
  tab.finger_down(target, x, y)
  top = tab.bounding_box(target).y
  for (right, down) in offsets { tab.finger_move(target, x + right, y + down) }
  tab.finger_up()
  tab.bounding_box(target).y != top
}

pub fn melody(tab: BrowserTab) -> Text { tab.texts(css(".bead")).join(" ") }

// The melodies of two presets, as they come and after Raise note 1.
pub const star_tune = "C4 C4 G4 G4 A4 A4"
pub const fern_tune = "C4 D4 E♭4 G4 E♭4 D4"
pub const raised_star_tune = "D4 C4 G4 G4 A4 A4"
pub const raised_fern_tune = "D4 D4 E♭4 G4 E♭4 D4"

// What an SVG <path> draws.
pub fn path_at(tab: BrowserTab, selector: Str) -> Text {
  tab.attribute(css(selector), "d") else panic("It isn't a path.")
}

// Picks an item from the Save menu, and gives the file that comes of it.
pub fn saved(tab: BrowserTab, item: Str) -> TestFile {
  earlier = tab.downloads().size
  tab.click("Save")
  tab.click(item)
  expect becomes_true(5s, () => tab.downloads().size == earlier + 1)
  tab.downloads()[earlier]
}

// All that the page shows, with what its fields hold, and all that it has stored.
pub fn everything(tab: BrowserTab) -> List<Text?> {
  [some(tab.screen())] + tab.stored_keys(:local).map(it => tab.stored(:local, it))
}

pub fn score_sent() -> Score {
  Output.send.calls.filter_map(it => it.args.orders.score).last() else panic("No score was sent.")
}
