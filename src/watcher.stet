// Decides when to look in the inbox, and when to stop.
import io
import sockets
import tasks
import ./events { Waiver }
import ./folders { Folders }
import ./handover { Handover }
import ./inbox { Batch, Inbox }
import ./inbox_watch { InboxWatch }
import ./reports

// Every round lists the whole inbox, so a lost inotify event or a network disk delays a file by one
// interval at most. Waivers, decisions and midnight are noticed then too.
const idle_interval = 5s
const settling_interval = 1s

// A file that's being written raises an event at every write.
const shortest_interval = 100ms

// How long the file in hand gets after a signal. If that's not enough, the next run finishes it.
const grace = 30s

pub type Mode = once | keep_watching

// A day that's ready to close on these waivers waits for the files that were in the inbox when it
// became ready, since any of them may be its own. Later files don't count, or a busy inbox would
// keep it open for good.
data Delay { waivers: List<Waiver>, files: Batch }

type Watcher { work: Handover, inbox: Inbox, delay: Delay? = none }

// A signal stops the work between two files, and then ends the program.
pub fn run(layout: Folders, settle_time: Duration, mode: Mode) {
  (_, received) = sockets.until_signal([:int, :term, :hup], grace, () => {
    serve(layout, settle_time, mode) catch io.Error { reason: :canceled, .. } {}
  })

  if received is some(signal) { Signals.exit_with_signal(signal) }
}

fn serve(layout: Folders, settle_time: Duration, mode: Mode) {
  var watcher = Watcher {
    work: Handover.start(layout),
    inbox: Inbox.new(layout.inbox(), settle_time),
  }

  // What came while nobody was watching has to settle before any day closes.
  if not watcher.inbox.look().is_empty() { _ = tasks.sleep(settle_time) }
  if mode is :once { return watcher.run_once(settle_time) }

  var changes = InboxWatch.new(layout.inbox())
  while not tasks.is_canceled() {
    interval = if watcher.round() { settling_interval } else { idle_interval }
    _ = tasks.sleep(shortest_interval)
    changes.wait(interval)
  }
}

// Each day that's delayed gets one more settle time. If that's not enough it's left for a later
// run.
fn Watcher.run_once(edit self, settle_time: Duration) {
  _ = @round()
  while @delay?.waivers is some(waivers) and tasks.sleep(settle_time) is :woke {
    _ = @round()
    if @delay?.waivers == waivers { return }
  }
}

// Takes the files that have settled, moves those that have had a decision, closes the days that are
// ready, and updates the list of holes. Returns whether it left any file to settle.
fn Watcher.round(edit self) -> Bool {
  var has_left_any = false
  for name in @inbox.look() {
    if tasks.is_canceled() { break }
    if @inbox.settled(name) is some(stat)
        and tasks.uncanceled(forever, () => @work.receive(name, stat)) {
      if edit @delay is some(delay) { delay.files.remove(name) }
    } else {
      has_left_any = true
    }
  }

  if not tasks.is_canceled() { tasks.uncanceled(forever, () => @work.carry_out_decisions()) }
  while not tasks.is_canceled() and tasks.uncanceled(forever, () => @close_day()) {}
  @work.list_holes()
  has_left_any or @delay is not none
}

// The inbox is listed after the waivers have been read, so no file that came before one is missed.
fn Watcher.close_day(edit self) -> Bool {
  earlier = @delay.take()
  @work.close_day(closing => {
    waivers = closing.totals.filter_map(total => total.waiver)
    if waivers.is_empty() { return true }
    var files = @inbox.contents()
    if earlier is some(same) and same.waivers == waivers {
      files.keep_those_in(same.files)
    } else if files.size() > 0 {
      Console.print(reports.waiting(closing.day.date, files.size()))
    }

    if files.size() == 0 { return true }
    @delay = Delay { waivers, files }
    false
  })
}
