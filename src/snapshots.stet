// A process's regions at one moment, and the file that keeps them.
import json { Json }
import ./kinds
import ./regions { Region, all_or_none_have_kinds, is_orderly }
import ./smaps

pub type Pid = Int where 1 <= it < 1 << 31

// Tells an address space from every other. A pid is used again after its process ends, and a
// process gets a new address space when it runs another program.
pub data Identity {
  pid: Pid,
  boot_id: Text,
  start_ticks: u64,  // When the process started, counted from the boot.
  code_address: u64,
  stack_address: u64,
}

pub fn Identity.is_same_process(self, other: Identity) -> Bool {
  (@pid, @boot_id, @start_ticks) == (other.pid, other.boot_id, other.start_ticks)
}

pub data Origin {
  identity: Identity,
  name: Text,
  taken: Moment,
  is_unsettled: Bool = false,  // Every read was off, so the nearest was used.
}

// A settled snapshot is saved without `is_unsettled`.
pub Origin is Json { omits_defaults = true }

pub data Snapshot {
  origin: Origin?,  // A plain copy of smaps doesn't say whose it is.
  regions: List<Region>,
}
  where is_orderly(regions), "the regions overlap, or are out of order",
    all_or_none_have_kinds(regions), "only some of the regions have kinds"

pub Snapshot is Json { is_saved = true }

pub data Damaged { reason: Text }

pub fn Snapshot.is_unsettled(self) -> Bool { @origin?.is_unsettled == true }

pub fn Snapshot.has_kinds(self) -> Bool { kinds.are_known(@regions) }

pub fn Snapshot.encode(self) -> Text { json.encode(self) + "\n" }

// Reads a saved snapshot, or a plain copy of /proc/PID/smaps.
pub fn decode(contents: [u8]) -> Snapshot {
  if contents.starts_with("\{") {
    saved = decode_json(contents) catch e { fail Damaged { reason: "{e}" } }
    if saved.origin is none { fail Damaged { reason: "it doesn't name its process" } }
    if saved.regions.is_empty() { fail Damaged { reason: smaps.Problem.empty.message } }
    return saved
  }

  found = smaps.parse(contents) catch e { fail Damaged { reason: e.reason() } }
  Snapshot { origin: none, regions: found }
}

// These are always saved, so one that's missing was lost, and mustn't be read as its default.
const fields_with_defaults: [Str] = [
  "backing", "offset", "name", "is_unreserved", "resident", "swap",
]

fn decode_json(contents: [u8]) -> Snapshot {
  saved = json.decode_saved<Snapshot>(contents)
  doc = json.parse(contents)
  for region in doc.at("regions").items() {
    for field in fields_with_defaults {
      if region.get(field) is none { fail region.at(field).error("is missing") }
    }
  }

  saved
}
