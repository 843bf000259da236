// Works out what happened to the memory of each lineage.
import ./lineages { Lineage }
import ./regions { Region, Usage }
import ./roles { Role }

pub data Change {
  lineage: Lineage,
  main: Region,  // The lineage's region that holds the most, which stands for it.
  role: Role,    // The role of `main`.
  has_mixed_roles: Bool,
  was: Usage,
  now: Usage,
}

pub fn Change.resident_change(self) -> Int { @now.resident - @was.resident }

pub fn Change.swap_change(self) -> Int { @now.swap - @was.swap }

// The memory that was newly acquired, or released if it's negative. A page that comes back from
// swap adds to one count what it takes from the other, so it isn't growth.
pub fn Change.growth(self) -> Int { @now.held() - @was.held() }

// The part of a rise in resident memory that a fall in swap explains. If swap just falls, those
// pages were released.
pub fn Change.back_from_swap(self) -> Int { max(min(@resident_change(), -@swap_change()), 0) }

pub fn Change.out_to_swap(self) -> Int { max(min(-@resident_change(), @swap_change()), 0) }

// Accounts for every region of both snapshots.
pub fn between(before: [Region], after: [Region]) -> List<Change> {
  lineages.match_in_place(before, after).map(lineage => change_in(lineage, before, after))
}

fn change_in(lineage: Lineage, before: [Region], after: [Region]) -> Change {
  // The later regions come first, so that they win a tie.
  members = lineage.after.map(region => (region, roles.role_of(region, after)))
    + lineage.before.map(region => (region, roles.role_of(region, before)))
  (main, role) =
    members.min_by(((region, _)) => -region.held()) else panic("a lineage has a region")

  Change {
    lineage,
    main,
    role,
    has_mixed_roles: members.any(((_, other)) => other != role),
    was: regions.usage(lineage.before),
    now: regions.usage(lineage.after),
  }
}
