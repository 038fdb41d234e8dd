// Several tabs take turns at random, and a plain model says what the browser should be keeping.
import random
import test_tabs { BrowserTab }
import ./browsing { confirm_start_again, engineer_switch, kept_text, open_page, run }
import ./kept
import ./rules/engineer
import ./rules/hex
import ./rules/ticks
import ./rules/town { Town }
import ./steering { use }

with test_tabs

const spot = hex.at(12, 14)

// A tab's town runs the same way as its twin. `is_behind` says that another tab has kept something
// since this one opened or last kept its own.
data Twin { town: Town, has_engineer: Bool, is_behind: Bool = false }

data Model { twins: List<Twin> = [], text: Text? = none }

fn Model.opened(self) -> Twin {
  found = kept.decode(@text else "")
  Twin { town: Town.under_way(found?.network), has_engineer: found?.has_engineer else true }
}

fn Model.keep(edit self, at: Int) {
  @text = kept.encode(@twins[at].town.planned(), @twins[at].has_engineer)
  for other, edit twin in @twins { twin.is_behind = other != at }
}

// Half a minute of the town's time, in which one office opens.
fn Model.watch(edit self, at: Int) {
  edit twin = @twins[at]
  for _ in 0..30 * ticks.per_second {
    twin.town.tick()
    is_visit = twin.has_engineer and twin.town.now() % engineer.ticks_between_visits == 0
    if is_visit and engineer.advise(twin.town) is some(job) {
      twin.town.order(job.order, builder: :engineer)
    }
  }

  if not twin.is_behind { @keep(at) }
}

type Step = watch | add_blower | undo | switch_engineer | start_again | reload

fn take_step(tab: BrowserTab, step: Step, edit model: Model, at: Int) {
  edit twin = model.twins[at]
  match step {
    :watch => {
      run(tab, "Fast", 10s)
      model.watch(at)
    }
    :add_blower => {
      use(tab, :split, [spot])
      twin.town.order(:split(spot)) catch _ { return }
      model.keep(at)
    }
    :undo => {
      tab.press("ctrl+z")
      if twin.town.undo() { model.keep(at) }
    }
    :switch_engineer => {
      tab.click(engineer_switch)
      twin.has_engineer = not twin.has_engineer
      model.keep(at)
    }
    :start_again => {
      confirm_start_again(tab)
      twin.town = Town.under_way()
      model.keep(at)
    }
    :reload => {
      tab.reload()
      tab.press("s")
      model.twins[at] = model.opened()
    }
  }
}

// Returns the steps up to the first that left the wrong thing kept, if any did.
fn first_mistake(steps: [(Int, Step)]) -> List<(Int, Step)>? {
  var model = Model {}
  tabs = List.filled_by(3, _ => open_page())
  for tab in tabs {
    tab.press("s")
    model.twins.push(model.opened())
  }

  for turn, (at, step) in steps {
    take_step(tabs[at], step, edit model, at)
    if kept_text(tabs[at]) != model.text { return steps[..=turn].list() }
  }

  none
}

test "the user's work is always kept, and a town's own only if no other tab has kept any since" {
  set_time_limit(10m)
  var rng = random.new(each(1, 2, 3))
  choices = Step.all.list() + [:watch, :watch, :add_blower, :undo]
  steps = List.filled_by(30, _ => (rng.below(3), choices[rng.below(choices.size)]))
  expect first_mistake(steps) is none
}

test "work that leaves the same network kept is still work that a watched tab leaves alone" {
  set_time_limit(10m)
  work: List<Step> =
    each([:add_blower, :undo], [:switch_engineer, :switch_engineer], [:start_again])
  before: List<(Int, Step)> = [(0, :start_again), (1, :reload)]
  expect first_mistake(before + work.map(step => (0, step)) + [(1, :watch), (0, :watch)]) is none
}
