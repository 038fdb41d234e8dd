// The town that's on show, and the passing of its time.
import widgets/toasts
import ./rules/engineer
import ./rules/hex { Cell }
import ./rules/ticks
import ./rules/town { News, Town }
import ./rules/works { Order }
import ./saving

const no_capsules = "That office can't take any more letters just now."
const no_route = "That letter can't be taken, since no tubes lead there."
const no_routes = "That mailbag can't be taken, since no tubes lead to any other office."

pub table Speed | label: Str | rate: F64 {
  stop          | "Stop"     | 0.0
  slow          | "Slow"     | 0.25
  steady        | "Steady"   | 1.0
  fast          | "Fast"     | 3.0
}

pub var town = Town.under_way(saving.restored?.network)
pub var speed = Speed.steady
var last_running_speed = Speed.steady
pub var has_engineer = saving.restored?.has_engineer else true

// The number of the user's latest letter, until it's delivered.
pub var followed: Int? = none

// The part of a tick that has passed since the last whole one.
pub var lag = 0.0

// The town goes on even while there's no GPU to draw it.
task keep_time {
  var last_frame = await Window.next_frame()
  loop {
    // A hidden tab gets no frames, so the gap is limited.
    now = await Window.next_frame()
    pass_time(min(now - last_frame, 250.0) / 1000.0)
    last_frame = now
  }
}

fn pass_time(seconds: F64) {
  // Nothing that a town does by itself is saved without first looking for another tab's work.
  claim before saving.keep { last saving.is_overtaken() returned false }

  @lag += seconds * @speed.rate * F64(ticks.per_second)
  while @lag >= 1.0 {
    @lag -= 1.0
    for news in @town.tick() {
      if news is :opened(_) { keep_towns_change() }
      hear(news)
    }

    if @has_engineer { call_engineer() }
  }
}

fn hear(news: News) {
  match news {
    :opened(office) if @town.planned().layout.lacks_tube(office.cell()) =>
      toasts.show("{office.title} has opened, and needs a tube.")
    :opened(office) => toasts.show("{office.title} has opened.")
    :delivered(number, letter) if number == @followed => {
      @followed = none
      seconds = (@town.now() - letter.posted_at) / ticks.per_second
      toasts.show("Your letter has arrived, after {seconds} s.", kind: :success)
    }
    :delivered(_, _) => {}
  }
}

fn call_engineer() {
  done = engineer.visit(edit @town) catch _ { panic("the engineer tries each order first") }
  job = done else return
  keep_towns_change()
  toasts.show(job.summary)
}

pub fn order(wanted: Order) {
  @town.order(wanted)
  keep_users_change()
}

pub fn undo() {
  claim after Town.undo returned true { saving.keep called }

  if not @town.undo() { return }
  keep_users_change()
  toasts.show("Your last order has been taken back.")
}

pub fn post_letter(from: Cell, to: Cell) {
  if @town.post.network.layout.piece(to) != :office {
    toasts.show("A letter has to go to an office.", kind: :warning)
  } else if @town.send(from, to) is some(number) {
    @followed = number
  } else {
    toasts.show(if @town.has_route(from, to) { no_capsules } else { no_route }, kind: :warning)
  }
}

pub fn post_mailbag(from: Cell) {
  if @town.send_mailbag(from) > 0 { return }
  has_a_route = @town.offices.any(office => @town.has_route(from, office.cell()))
  toasts.show(if has_a_route { no_capsules } else { no_routes }, kind: :warning)
}

pub fn set_speed(chosen: Speed) {
  @speed = chosen
  if chosen != :stop { @last_running_speed = chosen }
}

pub fn stop_or_go() {
  set_speed(if @speed == :stop { @last_running_speed } else { :stop })
}

pub fn employ_engineer(is_employed: Bool) {
  @has_engineer = is_employed
  keep_users_change()
}

pub fn start_again() {
  (@town, @followed) = (Town.under_way(), none)
  keep_users_change()
}

// What's kept is the network as ordered, so an order that's still waiting isn't lost.
fn keep_users_change() { saving.keep(@town.planned(), @has_engineer) }
fn keep_towns_change() { saving.keep_unless_overtaken(@town.planned(), @has_engineer) }
