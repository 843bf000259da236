import ./samples { anonymous, block_kib, file, guard, named, unreserved }

fn roles(map: [Region]) -> List<Role> { map.map(region => role_of(region, map)) }

fn file_role(name: Str, permissions: Str) -> Role {
  roles([Region { ..file(1, 0, 4), name, permissions }])[0]
}

test "the kernel's labels" {
  expect roles([
    named("[heap]", 0, 4),
    named("[anon:js heap]", 4, 8),
    named("[vdso]", 8, 12),
    named("[stack]", 12, 16),
  ]) == [:heap, :anonymous("js heap"), :kernel, :main_stack]
}

test "files, and memory that only looks like one" {
  expect file_role("/lib/libc.so (deleted)", "r-xp") == :file("/lib/libc.so")
  expect file_role("/data/index", "rw-s") == :file("/data/index")
  expect file_role("/dev/zero (deleted)", "rw-s") == :shared("/dev/zero")
  expect file_role("/memfd:ring (deleted)", "rw-s") == :shared("/memfd:ring")
  expect file_role("/anon_hugepage (deleted)", "rw-p") == :anonymous("/anon_hugepage")
}

test "an arena is known by its alignment and its reserve" {
  expect roles([unreserved(block_kib, block_kib + 132), guard(block_kib + 132, 2 * block_kib)])
    == [:arena, :arena]
  expect roles([unreserved(block_kib, 3 * block_kib)]) == [:arena]

  plain = Role.anonymous("")
  expect roles([anonymous(block_kib, 2 * block_kib)]) == [plain]
  expect roles([unreserved(block_kib, block_kib + 132)]) == [plain]
  expect roles([unreserved(block_kib, block_kib + 132), guard(block_kib + 132, 9 * block_kib)])
    == [plain, plain]
}

test "a thread's stack is known by its guard" {
  expect roles([guard(0, 4), anonymous(4, 8196)]) == [:thread_stack, :thread_stack]
  expect roles([guard(0, 16), anonymous(16, 1024)]) == [:thread_stack, :thread_stack]

  plain = Role.anonymous("")
  expect roles([guard(0, 4), anonymous(8, 8200)]) == [plain, plain]
  expect roles([guard(0, 4), anonymous(4, 9000)]) == [plain, plain]
}

test "the end of an arena isn't a guard for what comes next" {
  map = [
    unreserved(block_kib, 2 * block_kib - 28),
    guard(2 * block_kib - 28, 2 * block_kib),
    anonymous(2 * block_kib, 2 * block_kib + 8192),
  ]

  expect roles(map) == [:arena, :arena, :anonymous("")]
}
