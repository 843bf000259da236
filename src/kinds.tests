import ./regions { KindCounts }
import ./samples { anonymous, file }

// Each count is a different power of two, so a sum shows which are in it. 16 KiB is in none.
fn mixed(name: Str, permissions: Str) -> Region {
  counts = KindCounts { anonymous: 1 + 2, lazy_free: 2, hugetlb: 4 }
  Region { ..file(1, 0, 100), name, permissions, resident: 23, swap: 8, kinds: counts }
}

test "swap and hugetlb pages are own just in a private mapping" {
  expect tally([mixed("/srv/a", "rw-p")]) == Tally { own: 13, shared: 0, files: 16, lazy: 2 }
  expect tally([mixed("/srv/a", "rw-s")]) == Tally { own: 1, shared: 0, files: 28, lazy: 2 }
}

test "the rest is shared just in a region that's listed under Shared memory" {
  name = each("/dev/shm/queue", "/memfd:a (deleted)", "/SYSV00000000", "[anon_shmem:pool]")
  expect tally([mixed(name, "rw-p")]) == Tally { own: 13, shared: 16, files: 0, lazy: 2 }
  expect tally([mixed(name, "rw-s")]) == Tally { own: 1, shared: 28, files: 0, lazy: 2 }
}

test "which /dev/zero and anonymous huge pages only are if they aren't private" {
  name = each("/dev/zero", "/dev/zero (deleted)", "/anon_hugepage (deleted)")
  expect tally([mixed(name, "rw-p")]) == Tally { own: 13, shared: 0, files: 16, lazy: 2 }
  expect tally([mixed(name, "rw-s")]) == Tally { own: 1, shared: 28, files: 0, lazy: 2 }
}

test "unknown kinds have no tally" { expect tally([anonymous(0, 100, 40)]) is none }
