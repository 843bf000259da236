// How figures are written for people.
import time

pub fn signed(kib: Int) -> Text {
  if kib > 0 { "+{kib.with_commas()}" } else { kib.with_commas() }
}

// A rounded amount, for sentences. Tables have exact ones, so that they add up.
pub fn rounded(kib: Int) -> Text {
  if kib < 1024 { return "{kib} KiB" }
  mib = F64(kib) / 1024.0
  if mib < 1023.95 { "{mib.to_fixed(1)} MiB" } else { "{(mib / 1024.0).to_fixed(2)} GiB" }
}

// Written as in /proc/PID/maps, so that it can be searched for there.
pub fn address(at: u64) -> Text { at.hex(8) }

pub fn moment(at: Moment) -> Text { time.format_ms(at).cut('.').0 + "Z" }

expect [signed(1200), signed(0), signed(-1200)] == ["+1,200", "0", "-1,200"]
expect [rounded(1023), rounded(1536), rounded(1048575)] == ["1023 KiB", "1.5 MiB", "1.00 GiB"]
expect moment(Moment.from_ms(1500)) == "1970-01-01T00:00:01Z"
