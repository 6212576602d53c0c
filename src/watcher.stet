// Decides when to look in the inbox.
import tasks
import ./folders { Folders }
import ./handover { Handover }
import ./inbox { Inbox }

// Takes the files that are in the inbox now, and are still the same after the settle time. Then
// closes the days that are ready.
pub fn run_once(layout: Folders, settle_time: Duration) {
  var work = Handover.start(layout)
  var arrivals = Inbox.new(layout.inbox(), settle_time)
  names = arrivals.look()
  if not names.is_empty() { _ = tasks.sleep(settle_time) }
  for name in names {
    if arrivals.is_settled(name) { work.receive(name) }
  }

  while work.close_day() {}
  work.list_holes()
}
