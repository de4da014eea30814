import test_tabs { BrowserTab, css }
import ../audio/output { Output }
import ../audio/synth { Orders, Score }
import ../music/design { Design }
import ../music/link

// Takes orders, and has no clock of its own.
pub data QuietOutput {}

pub QuietOutput is Output {
  fn unlock(self) {}

  fn send(self, _orders: Orders) -> Output.send { :asleep }
}

pub fn link_to(design: Design) -> Text { "/#{link.encode(design)}" }

pub fn melody(tab: BrowserTab) -> Text { tab.texts(css(".bead")).join(" ") }

pub fn score_sent() -> Score {
  Output.send.calls.filter_map(it => it.args.orders.score).last() else panic("No score was sent.")
}
