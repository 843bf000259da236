import ./matching
import ./regions { Region }
import ./samples { anonymous, arena, file, guard, named }

fn ranking(before: [Region], after: [Region]) -> List<(Cause, Text, Int)> {
  rank(matching.between(before, after)).map(family => (family.cause, family.name, family.growth()))
}

test "many small regions can outrank one large one" {
  small = List.filled_by(30, at => anonymous(10_000 + at * 200, 10_100 + at * 200, 100))
  before = [named("[heap]", 0, 4000, 2000)]
  after = [named("[heap]", 0, 4000, 1500), anonymous(5000, 7000, 2000)] + small
  expect ranking(before, after) == [
    (:new_anonymous, "rw-p, under 1 MiB each", 3000),
    (:new_anonymous, "rw-p, 1 to 16 MiB each", 2000),
    (:heap, "main heap", -500),
  ]
}

test "files whose names differ only in numbers are one family" {
  expect ranking([], [file(7, 0, 100, 40)]) == [(:mapped_files, "/data/part-7.db", 40)]
  expect ranking([file(6, 200, 300, 12)], [file(7, 0, 100, 40), file(18, 100, 200, 8)])
    == [(:mapped_files, "/data/part-#.db", 36)]
  expect without_numbers("/v2/é01-2") == "/v#/é#-#"
}

test "a process's own labels make families" {
  expect ranking([], [named("[anon:pool 1]", 0, 100, 40), named("[anon:pool 2]", 100, 200, 8)])
    == [(:new_anonymous, "pool #", 48)]
  expect ranking([], [named("[anon:db1/rows]", 0, 100, 40), named("[anon:db2/rows]", 100, 200, 8)])
    == [(:new_anonymous, "db#/rows", 48)]
}

test "a family's members are ranked too" {
  [family] = rank(matching.between([], [anonymous(0, 100, 4), anonymous(200, 300, 80)]))
    else panic("expected one family")
  expect family.members.map(change => change.growth()) == [80, 4]
}

test "stacks, arenas and the kernel's pages each have a family" {
  after = [
    guard(0, 4),
    anonymous(4, 1028, 40),
    named("[stack]", 2000, 2100, 30),
    named("[vdso]", 2100, 2120, 20),
    arena(1, 10),
  ]

  expect ranking([], after) == [
    (:stacks, "thread stacks", 40),
    (:stacks, "main stack", 30),
    (:kernel, "vdso and the like", 20),
    (:heap, "malloc arenas", 10),
  ]
}

// One name in a path. There are few of them, so that paths often differ only in numbers.
data Part { is_shard: Bool, number: Number? }
type Number = Int where 8 <= it <= 11
type Root = srv | shm

fn path_of(root: Root, parts: [Part], shows_numbers: Bool) -> Text {
  names = parts.map(part => {
    number = part.number.map(n => if shows_numbers { "{n}" } else { "#" }) else ""
    if part.is_shard { "shard{number}" } else { "{number}.db" }
  })

  "{if root is :srv { "/srv" } else { "/dev/shm" }}/{names.join("/")}"
}

test "files are one family just if their whole paths differ only in numbers" (
  root: Root,
  files: List<[Part; 3]>,
) {
  after = List.filled_by(files.size, at => Region {
    ..file(u64(at + 1), at * 8, at * 8 + 4, 4),
    name: path_of(root, files[at], shows_numbers: true),
  })

  var expected = List<(Text, Int)>()
  for pattern, alike in files.group_by(parts => path_of(root, parts, shows_numbers: false)) {
    has_one_path = alike.all(parts => parts == alike[0])
    name = if has_one_path { path_of(root, alike[0], shows_numbers: true) } else { pattern }
    expected.push((name, 4 * alike.size))
  }

  expect ranking([], after).map(((_, name, growth)) => (name, growth)).sorted() == expected.sorted()
}
