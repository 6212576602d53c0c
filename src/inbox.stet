// Decides when a file in the inbox has settled, so that it's not taken while it's being delivered.
import io

data Sighting { stat: io.Stat, since: MonotonicTime }

pub type Inbox { folder: Path, settle_time: Duration, sightings: Map<Text, Sighting> = Map() }

pub fn Inbox.new(folder: Path, settle_time: Duration) -> Inbox { Inbox { folder, settle_time } }

// These are the names that transfer programs give a file until it's complete.
fn is_temporary(name: Str) -> Bool {
  name.starts_with(".") or ["~", ".part", ".filepart", ".tmp"].any(end => name.ends_with(end))
}

// Lists the inbox, and returns the names of the regular files in it. A file's age is measured from
// when we first saw it as it is now, since its own time may be the sender's.
pub fn Inbox.look(edit self) -> List<Text> {
  entries = io.list(@folder)
  now = Clock.monotonic()
  var sightings = Map<Text, Sighting>()
  for entry in entries {
    if entry.stat.kind is not :file or is_temporary(entry.name) { continue }
    since = if @sightings.get(entry.name) is some(last) and last.stat == entry.stat {
      last.since
    } else {
      now
    }

    sightings[entry.name] = Sighting { stat: entry.stat, since }
  }

  @sightings = sightings
  @sightings.keys()
}

// Some of the inbox's files. A sender may rename one or replace it, so either its name or its inode
// identifies it.
pub type Batch { inodes: Map<Text, Int> }

pub fn Batch.size(self) -> Size { @inodes.size }
pub fn Batch.remove(edit self, name: Str) { _ = @inodes.swap_remove(name) }

pub fn Batch.keep_those_in(edit self, earlier: Batch) {
  inodes = Set.of(earlier.inodes.values())
  @inodes.retain((name, inode) => earlier.inodes.has(name) or inodes.has(inode))
}

// Returns all the files that are there now. It looks twice, since a listing can miss a file that's
// being renamed.
pub fn Inbox.contents(edit self) -> Batch {
  var inodes = Map<Text, Int>()
  for _ in 0..2 {
    for name in @look() { inodes[name] = @sightings[name].stat.inode }
  }

  Batch { inodes }
}

// Returns how the file looks, if it has settled. Ask this just before taking it. Linux only says
// who has a file open to its owner or to root, and only on a local disk. Otherwise the settle time
// has to do.
pub fn Inbox.settled(self, name: Str) -> io.Stat? {
  sighting = try @sightings.get(name)
  path: Path = "{@folder}/{name}"
  is_settled = Clock.monotonic() - sighting.since >= @settle_time
    and io.stat_no_follow(path) == sighting.stat
    and io.is_open_for_writing(path) != true
  if is_settled { sighting.stat } else { none }
}
