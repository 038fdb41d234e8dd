// The browser's storage: what this tab found there, and when it may write there. kept.stet has the
// form of the text.
import ./kept
import ./messages
import ./rules/network { Network }

const network_key = "network"
const saves_key = "saves"

// A network is only restored as the page opens, so each tab runs its own town.
var text_on_opening = Storage.get(:local, network_key)
pub var restored = kept.decode(try @text_on_opening)

// The text alone can't tell one save from another, since an order and its undo leave it as it was.
// Nor can the count, which a full browser or a tab with an older page doesn't raise.
data Contents { text: Text?, saves: u32 }

// What the browser holds for as long as no other tab keeps anything.
var expected = Contents { text: @text_on_opening, saves: saves() }

var has_warned = false

task report_lost_network {
  if @text_on_opening is not none and @restored is none { messages.not_restored() }
}

// The user's own change is always kept, whatever another tab has done.
pub fn keep(network: Network, has_engineer: Bool) {
  text = kept.encode(network, has_engineer)
  if Storage.set(:local, network_key, text) {
    _ = Storage.set(:local, saves_key, "{saves() +% 1}")
    @expected = Contents { text, saves: saves() }
  } else if not @has_warned {
    @has_warned = true
    messages.not_kept()
  }
}

// What a town does by itself never takes the place of another tab's work.
pub fn keep_unless_overtaken(network: Network, has_engineer: Bool) {
  if not is_overtaken() { keep(network, has_engineer) }
}

// Whether the browser holds something that another tab has kept since this one opened, or last kept
// its own.
pub fn is_overtaken() -> Bool {
  text = Storage.get(:local, network_key)
  text is not none and Contents { text, saves: saves() } != @expected
}

// All the tabs count their saves together. It only matters whether the count has changed.
fn saves() -> u32 { u32.wrap(Storage.get(:local, saves_key)?.to_int() else 0) }
