// Returns a family in which each process from 2 to `last` is a child of the one before.
fn chain(last: Pid) -> Family {
  var family = Family.new()
  for parent in 1..last { _ = family.fork(parent) }
  family
}

test "a child stays in the group and session that it was born in" {
  var family = chain(3)
  family.setsid(2)
  expect family.fork(2) == 4
  expect family.identity(3) == Identity { pid: 3, parent: 2, group: 1, session: 1 }
  expect family.identity(4) == Identity { pid: 4, parent: 2, group: 2, session: 2 }
}

test "a group outlives its founder, and keeps its id from being reused" {
  var family = chain(4)
  family.setpgid(3, 3)
  family.setpgid(4, 3)
  family.exit(3, 7)
  expect family.wait_for_any(2) == (3, 7)
  expect family.identity(4) == Identity { pid: 4, parent: 1, group: 3, session: 1 }
  expect family.spawn(2, 3) fails :id_in_use

  family.exit(4, 0)
  expect family.setpgid(2, 3) fails :no_group
  expect family.spawn(2, 3) succeeds
}

test "groups can't span sessions" {
  var family = chain(4)
  family.setsid(2)
  expect family.setpgid(3, 2) fails :no_group
  expect family.setpgid(2, 2) fails :leads_session

  family.setpgid(3, 3)
  family.setpgid(4, 3)
  family.setpgid(3, 1)
  expect family.setsid(3) fails :founded_group
}

test "a zombie lasts until it's reaped, or its parent exits" {
  var family = chain(4)
  expect family.wait_for_any(3) is none
  expect family.wait_for(3, 4) fails :no_child
  expect family.wait_for_any(4) fails :no_child

  family.exit(4, 1)
  expect family.identity(4).exit_status == 1
  family.exit(3, 0)
  family.exit(2, 9)
  expect family.identities()
    == [Identity { pid: 2, parent: 1, group: 1, session: 1, exit_status: 9 }]
}
