const identity = Identity {
  pid: 7,
  boot_id: "b",
  start_ticks: 1,
  code_address: 2,
  stack_address: 3,
}

fn sample() -> Snapshot {
  Snapshot {
    origin: Origin { identity, name: "api", taken: Moment.epoch() },
    regions: [
      Region {
        start: 4096,
        end: 8192,
        permissions: "r--p",
        backing: :file("08:01", 9),
        name: "/a",
      },
      Region { start: 8192, end: 0xffffffffff601000, permissions: "rw-p", resident: 8, swap: 4 },
    ],
  }
}

fn sample_with_kinds() -> Snapshot {
  [file, anonymous] = sample().regions else panic("expected two regions")
  Snapshot {
    ..sample(),
    regions: [
      Region { ..file, kinds: regions.KindCounts { anonymous: 0, lazy_free: 0, hugetlb: 0 } },
      Region { ..anonymous, kinds: regions.KindCounts { anonymous: 5, lazy_free: 5, hugetlb: 3 } },
    ],
  }
}

test "a saved snapshot reads back" {
  snapshot = each(sample(), sample_with_kinds())
  expect decode(snapshot.encode().bytes) == snapshot
}

test "a snapshot with no kinds is saved without them" {
  expect not sample().encode().contains("kinds")
}

test "a saved snapshot whose kinds are impossible or partly missing is refused" {
  (right, wrong) = each(
    (`"anonymous":5`, `"anonymous":6`),
    (`"lazy_free":5`, `"lazy_free":6`),
    (`"lazy_free":5`, `"lazy_free":-1`),
    (`"hugetlb":3`, `"hugetlb":4`),
    (`"hugetlb":3`, `"hugetlb":null`),
    (`"resident":8`, `"resident":7`),
    (`{"anonymous":0,"lazy_free":0,"hugetlb":0}`, "null"),
  )

  expect decode(sample_with_kinds().encode().replace(right, wrong).bytes) fails Damaged { .. }
}

test "only an unsettled snapshot is saved with is_unsettled, which has to be true or false" {
  expect not sample().encode().contains("is_unsettled")

  origin = Origin { identity, name: "api", taken: Moment.epoch(), is_unsettled: true }
  saved = Snapshot { ..sample(), origin }.encode()
  expect decode(saved.bytes).is_unsettled()
  expect decode(saved.replace(":true", ":false").bytes) == sample()
  expect decode(saved.replace(":true", each(":null", ":1", `:"true"`)).bytes) fails Damaged { .. }
}

test "a saved snapshot that's cut short anywhere is refused" {
  saved = sample().encode().trim_end()
  for size in 0..saved.size { expect decode(saved.bytes[..size]) fails Damaged { .. } }
}

test "a saved snapshot with impossible regions is refused" {
  (right, wrong) = each(
    (`"start":8192`, `"start":4096`),
    (`"end":8192`, `"end":4096`),
    (`"resident":0`, `"resident":8`),
    (`"swap":4`, `"swap":-4`),
    (`"swap":4`, `"swab":4`),
  )

  expect decode(sample().encode().replace(right, wrong).bytes) fails Damaged { .. }
}

test "a saved snapshot that has lost a count is refused" {
  expect decode(sample().encode().replace(`"resident":8,`, "").bytes) fails Damaged { .. }
}

// The path of every named member, at any depth.
fn member_paths(node: json.Node) -> List<List<Text>> {
  var paths = List<List<Text>>()
  match node.value() {
    :object(members) => for member in members {
      paths.push([member.name])
      for path in member_paths(member.value) { paths.push([copy member.name] + path) }
    }
    :list(items) => for at, item in items.list() {
      for path in member_paths(item) { paths.push(["{at}"] + path) }
    }
    else => {}
  }

  paths
}

test "so is one that has lost any other field" {
  doc = json.parse(each(sample(), sample_with_kinds()).encode().bytes)
  path = each(member_paths(doc.root()))
  var tree = doc.tree()
  expect tree.remove_at(path.map(step => step[..])) is not none
  expect decode(tree.json().bytes) fails Damaged { .. }
}

test "a saved snapshot with no regions is refused" {
  expect decode(Snapshot { ..sample(), regions: [] }.encode().bytes) fails Damaged { .. }
}

test "a plain copy of smaps is a snapshot with no origin" {
  snapshot = decode("1000-9000 rw-p 0 00:00 0\nRss: 8 kB\nSwap: 4 kB\nVmFlags: rd wr\n")
  expect snapshot.origin is none and regions.usage(snapshot.regions).held() == 12
}

test "two processes may start in the same tick" {
  expect not identity.is_same_process(Identity { ..identity, pid: 8 })
}
