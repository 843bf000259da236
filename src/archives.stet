// The folder where a watch keeps its snapshots, each named for the second that it was taken in.
import io
import tasks
import ./formats
import ./snapshots { Snapshot }

pub type Archive {
  folder: Path,
  last_second: Int? = none,  // The one that the latest file is named for.
}

pub data ClockWentBack {}

pub fn Archive.open(folder: Path) -> Archive {
  found = io.stat(folder) else fail io.error(folder, :missing)
  if found.kind is not :folder { fail io.error(folder, :not_folder) }

  // A watch that has only just ended may have used this second's name.
  now = Clock.now()
  is_used = io.exists(path_in(folder, now))
  Archive { folder, last_second: if is_used { now.seconds() } else { none } }
}

// Waits until a snapshot wouldn't have the same name as the last.
pub fn Archive.wait_for_new_name(self) {
  loop {
    now = Clock.now()
    if now.seconds() != @last_second { return }
    if tasks.sleep(now.round_down(1s) + 1s - now) is not :woke { return }
  }
}

pub fn Archive.save(edit self, snapshot: Snapshot) {
  claim if succeeds { io.save_new_private returned _ }

  // So each file is of a later second than the one before.
  claim if succeeds { @last_second == snapshot.origin?.taken.seconds() }
  claim before io.save_new_private(_, _, _) {
    if (old @last_second) is some(last) and snapshot.origin is some(origin) {
      last < origin.taken.seconds()
    }
  }

  second = taken(snapshot).seconds()
  if @last_second is some(last) and second <= last { fail ClockWentBack {} }
  io.save_new_private(@path_of(snapshot), snapshot.encode())
  @last_second = second
}

// A save can fail and still leave the whole file, as when the folder can't be synced.
pub fn Archive.holds(self, snapshot: Snapshot) -> Bool {
  contents = io.read(@path_of(snapshot)) catch _ { return false }
  contents == snapshot.encode().bytes
}

fn Archive.path_of(self, snapshot: Snapshot) -> Path { path_in(@folder, taken(snapshot)) }

fn path_in(folder: Path, at: Moment) -> Path { "{folder}/{file_name(at)}" }

fn taken(snapshot: Snapshot) -> Moment {
  snapshot.origin?.taken else panic("only a plain copy of smaps has no time")
}

fn file_name(at: Moment) -> Text {
  formats.moment(at).replace("-", "").replace(":", "") + ".json"
}

expect file_name(Moment.from_ms(1_799_216_443_999)) == "20270106T062043Z.json"
