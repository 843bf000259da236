// The folder where a watch keeps its snapshots, each named for the second that it was taken in.
import io
import ./formats
import ./snapshots { Snapshot }

pub type Archive { folder: Path }

pub fn Archive.open(folder: Path) -> Archive {
  found = io.stat(folder) else fail io.error(folder, :missing)
  if found.kind is not :folder { fail io.error(folder, :not_folder) }
  Archive { folder }
}

pub fn Archive.save(self, snapshot: Snapshot) {
  io.save_new_private(@path_of(snapshot), snapshot.encode())
}

fn Archive.path_of(self, snapshot: Snapshot) -> Path { "{@folder}/{file_name(taken(snapshot))}" }

fn taken(snapshot: Snapshot) -> Moment {
  snapshot.origin?.taken else panic("only a plain copy of smaps has no time")
}

fn file_name(at: Moment) -> Text {
  formats.moment(at).replace("-", "").replace(":", "") + ".json"
}

expect file_name(Moment.from_ms(1_799_216_443_999)) == "20270106T062043Z.json"
