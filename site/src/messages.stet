// The messages that come up over the map.
import widgets/toasts
import ./rules/city { Office }
import ./rules/engineer { Job }
import ./rules/ticks
import ./rules/works { Refusal }

const office_full = "That office can't take any more letters just now."
const no_route = "That letter can't be taken, since no tubes lead there."
const no_routes = "That mailbag can't be taken, since no tubes lead to any other office."

pub fn opened(office: Office, lacks_tube: Bool) {
  if lacks_tube {
    toasts.show("{office.title} has opened, and needs a tube.")
  } else {
    toasts.show("{office.title} has opened.")
  }
}

pub fn job_done(job: Job) { toasts.show(job.summary) }
pub fn undone() { toasts.show("Your last order has been taken back.") }

pub fn arrived(ticks_taken: Int) {
  toasts.show("Your letter has arrived, after {ticks_taken / ticks.per_second} s.", kind: :success)
}

pub fn order_refused(refusal: Refusal) { warn(refusal.reason) }
pub fn not_an_office() { warn("A letter has to go to an office.") }

pub fn letter_refused(has_route: Bool) {
  warn(if has_route { office_full } else { no_route })
}

pub fn mailbag_refused(has_a_route: Bool) {
  warn(if has_a_route { office_full } else { no_routes })
}

pub fn not_restored() {
  warn_at_length("The old network couldn't be restored, so the city begins afresh.")
}

pub fn not_kept() {
  warn_at_length("This browser won't store the network, so nothing is being kept.")
}

fn warn(words: Str) { toasts.show(words, kind: :warning) }
fn warn_at_length(words: Str) { toasts.show(words, kind: :warning, duration: 10s) }
