// Works out what a region is for, from its name, or else from its shape and its neighbors.
import ./regions { Region }

pub type Role =
  | heap
  | arena  // Where glibc's malloc keeps the heaps of other threads.
  | main_stack
  | thread_stack
  | anonymous(label: Text)  // The label is empty unless the process gave one.
  | file(path: Text)
  | shared(name: Text)
  | kernel

// Whether memory in this role stays at its address. Any other may be moved by mremap.
pub fn Role.is_pinned(self) -> Bool { self is :heap | :arena | :main_stack | :kernel }

// Whether unrelated memory has the same inode, as all that comes from /dev/zero does, and the
// kernel's objects, such as BPF maps.
pub fn Role.shares_its_inode(self) -> Bool {
  self is :anonymous(_) or (self is :shared(name) and is_kernel_object(name))
}

// The path or the label, for the roles that have one.
pub fn Role.given_name(self) -> Text? {
  match self {
    :anonymous("") | :heap | :arena | :main_stack | :thread_stack | :kernel => none
    :anonymous(name) | :file(name) | :shared(name) => name
  }
}

// `map` is the whole snapshot that the region is in.
pub fn role_of(region: Region, map: [Region]) -> Role {
  name = plain_name(region)
  if is_shared_memory(region) { return :shared(name) }
  if region.backing is not :anonymous {
    return if is_stand_in(name) { :anonymous(name) } else { :file(name) }
  }

  if name == "[heap]" { return :heap }
  if name == "[stack]" { return :main_stack }
  if name.strip_prefix("[anon:") is some(label) { return :anonymous(label.trim_suffix("]")) }
  if not name.is_empty() { return :kernel }

  at = map.partition_point(other => other.start < region.start)
  if is_arena(map, at) or is_arena_reserve(map, at) { return :arena }
  if is_thread_stack(map, at) or is_thread_stack(map, at + 1) { return :thread_stack }
  :anonymous("")
}

// Whether its role is `shared`, which doesn't depend on its neighbors.
pub fn is_shared_memory(region: Region) -> Bool {
  name = plain_name(region)
  if is_kernel_object(name) { return true }
  if region.backing is :anonymous { return false }
  if is_stand_in(name) { return region.permissions.ends_with("s") }
  ["/dev/shm/", "/memfd:", "/SYSV", "[anon_shmem:"].any(prefix => name.starts_with(prefix))
}

// Such as an io_uring ring or a BPF map. The kernel can't drop their pages.
fn is_kernel_object(name: Str) -> Bool { name.starts_with("anon_inode:") }

// The kernel gives some memory a file that isn't on any disk.
fn is_stand_in(name: Str) -> Bool { name == "/dev/zero" or name == "/anon_hugepage" }

fn plain_name(region: Region) -> Str { region.name.trim_suffix(" (deleted)") }

const arena_bytes: u64 = 64 << 20

// An arena is made of aligned blocks that are mapped with MAP_NORESERVE. Full blocks may have
// merged, and the unused end of the last one has no permissions.
fn is_arena(map: [Region], at: Int) -> Bool {
  region = map.get(at) else return false
  if not (is_unnamed(region, "rw-p") and region.is_unreserved) { return false }
  if region.start % arena_bytes != 0 { return false }
  region.end % arena_bytes == 0 or follows(map, at + 1) and is_block_end(map[at + 1])
}

fn is_block_end(region: Region) -> Bool {
  is_unnamed(region, "---p")
    and region.end % arena_bytes == 0
    and region.end - region.start < arena_bytes
}

fn is_arena_reserve(map: [Region], at: Int) -> Bool {
  follows(map, at) and is_block_end(map[at]) and is_arena(map, at - 1)
}

const max_guard_kib = 64

// A thread's stack is just above a small guard. Its size is a power of two, which in some runtimes
// includes the guard.
fn is_thread_stack(map: [Region], at: Int) -> Bool {
  if not follows(map, at) or is_arena_reserve(map, at - 1) { return false }
  (guard, stack) = (map[at - 1], map[at])
  is_unnamed(guard, "---p")
    and guard.size() <= max_guard_kib
    and is_unnamed(stack, "rw-p")
    and (is_stack_size(stack.size()) or is_stack_size(stack.size() + guard.size()))
}

fn is_stack_size(kib: Int) -> Bool { 128 <= kib <= 32 * 1024 and (kib & (kib - 1)) == 0 }

fn is_unnamed(region: Region, permissions: Str) -> Bool {
  region.backing is :anonymous and region.name.is_empty() and region.permissions == permissions
}

// Whether there's a region at this position that starts where the one before it ends.
fn follows(map: [Region], at: Int) -> Bool {
  0 < at < map.size and map[at - 1].end == map[at].start
}
