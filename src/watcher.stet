// Decides when to look in the inbox, and when to stop.
import file_watch
import io
import sockets
import tasks
import ./folders { Folders }
import ./handover { Handover }
import ./inbox { Inbox }

// inotify only tells us to look sooner. Every round lists the whole inbox, so a lost event or a
// network disk delays a file by one interval at most. Waivers and midnight are noticed then too.
const idle_interval = 5s
const settling_interval = 1s

// A file that's being written raises an event at every write.
const shortest_interval = 100ms

// How long the file in hand gets after a signal. If that's not enough, the next run finishes it.
const grace = 30s

pub type Mode = once | keep_watching

type Watcher { work: Handover, arrivals: Inbox }

// A signal stops the work between two files, and then ends the program.
pub fn run(layout: Folders, settle_time: Duration, mode: Mode) {
  (_, received) = sockets.until_signal([:int, :term, :hup], grace, () => {
    serve(layout, settle_time, mode) catch io.Error { reason: :canceled, .. } {}
  })

  if received is some(signal) { Signals.exit_with_signal(signal) }
}

fn serve(layout: Folders, settle_time: Duration, mode: Mode) {
  var watcher = Watcher {
    work: Handover.start(layout),
    arrivals: Inbox.new(layout.inbox(), settle_time),
  }

  // What came while nobody was watching has to settle before any day closes, or a waived day would
  // close without files that are already here.
  if not watcher.arrivals.look().is_empty() { _ = tasks.sleep(settle_time) }
  if mode is :once {
    _ = watcher.round()
    return
  }

  var events = file_watch.watch_tree(layout.inbox(), [])
  while not tasks.is_canceled() {
    interval = if watcher.round() == 0 { idle_interval } else { settling_interval }
    _ = tasks.sleep(shortest_interval)
    changes = tasks.limit_waits(interval, () => events.next()) else []
    if changes.any(change => change.kind is :watch_ended) {
      events = file_watch.watch_tree(layout.inbox(), [])
    }
  }
}

// Takes the files that have settled, closes the days that are ready, and updates the list of holes.
// Returns how many files it left to settle.
fn Watcher.round(edit self) -> Size {
  var unsettled: Size = 0
  for name in @arrivals.look() {
    if tasks.is_canceled() { break }
    if @arrivals.is_settled(name) {
      tasks.uncanceled(forever, () => @work.receive(name))
    } else {
      unsettled += 1
    }
  }

  while not tasks.is_canceled() and tasks.uncanceled(forever, () => @work.close_day()) {}
  @work.list_holes()
  unsettled
}
