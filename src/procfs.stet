// Takes snapshots of a running process. It only reads /proc, so the process is never stopped, and
// none of its pages is touched.
import io
import ./regions { Region }
import ./smaps
import ./snapshots { Identity, Origin, Pid, Snapshot }

pub type Cause = gone | no_memory | no_main_thread | denied | kept_changing | unreadable(Text)

pub data Failure { pid: Pid, cause: Cause }

pub fn Failure.reason(self) -> Text {
  match @cause {
    :gone => "there's no process {@pid}"
    :no_memory => "process {@pid} has no memory: it has exited, or is a kernel thread"
    :no_main_thread => "process {@pid} is exiting, or else only its main thread has ended: "
      + "if it goes on running, give another thread's id, from /proc/{@pid}/task"
    :denied => "process {@pid} can only be read by its own user, or by root"
    :kept_changing => "the regions of process {@pid} kept changing while they were read"
    :unreadable(why) => "process {@pid} can't be read: {why}"
  }
}

// The kernel writes smaps a few regions at a time, while the process runs. A read that comes out
// inconsistent is made again.
const attempts = 10

// A busy process maps and unmaps small regions all the time, and stat leaves out [vsyscall].
const tolerated_error_kib = 1024

data Reading { snapshot: Snapshot, error_kib: Int }

pub fn take_snapshot(pid: Pid) -> Snapshot {
  var best: Reading? = none
  for _ in 0..attempts {
    earlier = read_status(pid)
    text = read(pid, "/proc/{pid}/smaps")

    // If the process exits or runs another program meanwhile, smaps just ends early.
    later = read_status(pid)
    if later.origin.identity != earlier.origin.identity { continue }

    found = smaps.parse(text) catch e {
      match e.problem {
        :overlapping => continue
        :empty if later.thread_count > 1 => fail Failure { pid, cause: :no_main_thread }
        :empty => fail Failure { pid, cause: :no_memory }
        else => fail Failure { pid, cause: :unreadable(e.reason()) }
      }
    }

    error_kib = size_error(found, earlier, later)
    is_off = error_kib >= tolerated_error_kib
    if best is none or best is some(other) and error_kib < other.error_kib {
      origin = Origin { ..later.origin, is_unsettled: is_off }
      best = Reading { snapshot: Snapshot { origin, regions: found }, error_kib }
    }

    if not is_off { break }
  }

  best?.snapshot else fail Failure { pid, cause: :kept_changing }
}

// A region that moves during a read may be listed at both of its addresses, or at neither. Returns
// how far the regions' total size is outside those that the process had just before and after.
fn size_error(found: [Region], earlier: Status, later: Status) -> Int {
  listed = found.sum(region => Int(region.size()))
  too_much = listed - max(earlier.mapped_kib, later.mapped_kib)
  too_little = min(earlier.mapped_kib, later.mapped_kib) - listed
  max(max(too_much, too_little), 0)
}

data Status { origin: Origin, thread_count: u64, mapped_kib: Int }

fn read_status(pid: Pid) -> Status {
  stat = read(pid, "/proc/{pid}/stat").utf8_lossy()
  boot_id = io.read_text("/proc/sys/kernel/random/boot_id") catch e {
    fail Failure { pid, cause: :unreadable("{e}") }
  }

  parse_stat(stat, pid, boot_id.trim(), Clock.now())
    else fail Failure { pid, cause: :unreadable("its stat file is malformed") }
}

// The name is in parentheses, and may have spaces and parentheses of its own.
fn parse_stat(stat: Str, pid: Pid, boot_id: Str, taken: Moment) -> Status? {
  (head, some(tail)) = stat.cut_last(')') else return none
  (_, some(name)) = head.cut('(') else return none
  fields = tail.words().list()
  identity = Identity {
    pid,
    boot_id,
    start_ticks: try stat_field(fields, 22),
    code_address: try stat_field(fields, 26),
    stack_address: try stat_field(fields, 28),
  }

  Status {
    origin: Origin { identity, name, taken },
    thread_count: try stat_field(fields, 20),
    mapped_kib: Int((try stat_field(fields, 23)) / 1024),
  }
}

// proc(5) numbers the fields from 1, and the first one after the name is 3.
fn stat_field(fields: [Str], number: Int) -> u64? { (try fields.get(number - 3)).to_u64() }

fn read(pid: Pid, path: Path) -> List<u8> {
  io.read(path) catch e {
    cause: Cause = match e.reason {
      :missing => :gone
      :denied => :denied
      // A process that ends while its file is open gives an error that has no name here.
      else => if io.exists("/proc/{pid}/stat") catch _ { true } {
        :unreadable("{e}")
      } else {
        :gone
      }
    }

    fail Failure { pid, cause }
  }
}

test "a process's name may look like the fields after it" {
  stat = "7 (a) R 1 (b) S 1 7 7 0 -1 4194304 1 0 0 0 0 0 0 0 20 0 1 0 4783 3133440 387 "
    + "18446744073709551615 94314537197568 94314537217449 140731092556160 0 0\n"
  status = parse_stat(stat, 7, "boot", Moment.epoch()) else panic("expected it to parse")
  expect status.origin.name == "a) R 1 (b"
    and status.thread_count == 1
    and status.mapped_kib == 3060
  expect status.origin.identity == Identity {
    pid: 7,
    boot_id: "boot",
    start_ticks: 4783,
    code_address: 94314537197568,
    stack_address: 140731092556160,
  }
}
