// The town that's on show, and all that the page does to it. pace.stet says when it ticks,
// saving.stet keeps its network, and messages.stet has the words.
import ./messages
import ./rules/engineer
import ./rules/hex { Cell }
import ./rules/town { News, Town }
import ./rules/works { Order }
import ./saving

pub var town = Town.under_way(saving.restored?.network)
pub var has_engineer = saving.restored?.has_engineer else true

// The number of the user's latest letter, until it's delivered.
pub var followed: Int? = none

pub fn tick() {
  // Nothing that a town does by itself is saved without first looking for another tab's work.
  claim before saving.keep { last saving.is_overtaken() returned false }

  for news in @town.tick() { hear(news) }
  if @has_engineer { call_engineer() }
}

fn hear(news: News) {
  match news {
    :opened(office) => {
      keep_towns_change()
      messages.opened(office, @town.planned().layout.lacks_tube(office.cell()))
    }
    :delivered(number, letter) if number == @followed => {
      @followed = none
      messages.arrived(@town.now() - letter.posted_at)
    }
    :delivered(_, _) => {}
  }
}

fn call_engineer() {
  done = engineer.visit(edit @town) catch _ { panic("the engineer tries each order first") }
  job = done else return
  keep_towns_change()
  messages.job_done(job)
}

pub fn order(wanted: Order) {
  @town.order(wanted)
  keep_users_change()
}

pub fn undo() {
  claim after Town.undo returned true { saving.keep called }

  if not @town.undo() { return }
  keep_users_change()
  messages.undone()
}

pub fn post_letter(from: Cell, to: Cell) {
  if @town.post.network.layout.piece(to) != :office {
    messages.not_an_office()
  } else if @town.send(from, to) is some(number) {
    @followed = number
  } else {
    messages.letter_refused(@town.has_route(from, to))
  }
}

pub fn post_mailbag(from: Cell) {
  if @town.send_mailbag(from) > 0 { return }
  messages.mailbag_refused(@town.offices.any(office => @town.has_route(from, office.cell())))
}

pub fn employ_engineer(is_employed: Bool) {
  @has_engineer = is_employed
  keep_users_change()
}

pub fn start_again() {
  (@town, @followed) = (Town.under_way(), none)
  keep_users_change()
}

// What's kept is the network as ordered, so an order that's still waiting isn't lost.
fn keep_users_change() { saving.keep(@town.planned(), @has_engineer) }
fn keep_towns_change() { saving.keep_unless_overtaken(@town.planned(), @has_engineer) }
