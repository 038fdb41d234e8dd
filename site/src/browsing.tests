// Helpers that open the page, work its cabinet, and read what it shows and keeps. The map is worked
// by keys in steering.tests, and by the pointer in looking.tests.
import test_tabs { BrowserTab, css, open_blank_tab, wait }
import ./kept
import ./rules/city { Office }
import ./rules/sample
import ./rules/works { Order }

pub const engineer_switch = "Let the city engineer build too"

// This isn't the page's own constant, since browsers already keep networks under this name.
pub const network_key = "network"

// What a browser has to be given before its first page.
pub type Feature = gpu | touch_screen | full_storage

// Opens a tab, with `stored` as what the browser has kept. Every frame has to be run, so a low rate
// makes the waits quick.
pub fn open_page(
  stored: Text? = none,
  features: [Feature] = [],
  frame_rate: Int = 4,
) -> BrowserTab {
  tab = open_blank_tab()
  for feature in features {
    match feature {
      :gpu => {
        tab.add_gpu()
        tab.resize(1200, 640)
        tab.set_gpu_drawing(false)
      }
      :touch_screen => tab.add_touch_screen()
      :full_storage => tab.set_storage_full(true)
    }
  }

  tab.set_frame_rate(frame_rate)
  if stored is some(text) { tab.store(:local, network_key, text) }
  tab.visit("/")
  tab
}

// A first visit, with the engineer sent home, so that only the test changes the tubes.
pub fn open_town() -> BrowserTab {
  tab = open_page()
  tab.click(engineer_switch)
  tab
}

// The same, with the clock stopped at once.
pub fn open_stopped() -> BrowserTab {
  tab = open_town()
  tab.press("s")
  tab
}

// Runs the clock for this much real time, and stops it.
pub fn run(tab: BrowserTab, speed: Str, time: Duration) {
  tab.click(speed)
  wait(time)
  tab.click("Stop")
}

pub fn confirm_start_again(tab: BrowserTab) {
  tab.click("Start again")
  tab.click("Go back")
}

// The messages that are on show, with the latest first.
pub fn notices(tab: BrowserTab) -> List<Text> {
  tab.texts(css(".toast")).map(text => text.replace(" ×", ""))
}

// The tool that's in hand, and the speed.
pub fn pressed(tab: BrowserTab) -> List<Text> { tab.texts(css("aside [aria-pressed=true]")) }

// The clock, the ledger and the table of blowers are only brought up to date four times a second.
pub fn wait_for_gauges() { wait(250ms) }

pub fn blowers(tab: BrowserTab) -> List<Text> { tab.texts(css(".controllers b")) }

// How many letters were posted, and how many of them wait, are in volleys and have been delivered.
pub fn ledger(tab: BrowserTab) -> List<Int> {
  tab.texts(css(".ledger dd")).map(figure => figure.to_int() else panic("that isn't a number"))
}

pub fn kept_text(tab: BrowserTab) -> Text? { tab.stored(:local, network_key) }

// Whether what's kept is the first network after these orders, with the engineer's switch this way.
pub fn keeps(tab: BrowserTab, orders: [Order], has_engineer: Bool = false) -> Bool {
  kept_text(tab) == kept.encode(sample.city_after(orders), has_engineer)
}

// There are none if nothing is kept.
pub fn kept_offices(tab: BrowserTab) -> List<Office> {
  found = kept.decode(kept_text(tab) else "") else return []
  city.offices_in(found.network)
}
