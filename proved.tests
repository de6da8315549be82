// The laws would hold of a network that could do nothing, so this shows that one gets somewhere.
test "a network reaches all four answers" {
  var network = Network.new()
  network.fork(0)
  network.send(0)
  for who in 0..2 {
    network.change(who)
    network.send(who)
  }

  network.receive(0, 2)
  network.send(0)
  network.retire(1, 0)
  network.send(0)

  expect network.messages.map(each => each.heard)
    == [Set(), Set.of([0]), Set.of([1]), Set.of([0, 1]), Set.of([0, 1])]

  expect network.messages.map(each => each.version.compare(network.messages[1].version))
    == [:before, :equal, :concurrent, :after, :after]
}

test "a fleet reaches a conflict, and resolves it" {
  var fleet = Fleet.new()
  fleet.fork(0)
  for who in 0..2 { fleet.change(who, "title", who, none) }
  fleet.send(1)
  fleet.receive(0, 0)
  expect fleet.replicas[0].conflicts() == ["title"]

  fleet.change(0, "title", none, [fleet.edits[0].version])
  fleet.change(0, "body", none, none)
  fleet.retire(0, 1)
  expect fleet.edits.size == 3 and fleet.replicas[0].get("title").map(each => each.value) == [1]
}

test "a fleet refuses an update that follows a lost one, and takes a fuller one" {
  var fleet = Fleet.new()
  fleet.fork(0)
  for key in ["title", "body"] { fleet.change(0, key, 7, none) }
  fleet.send(0)
  maker = fleet.replicas[0]
  expect fleet.receive_update(1, 0, maker, fleet.edits[0].version) fails MissingValues {}
  fleet.receive_update(1, 0, maker, fleet.replicas[1].version())
  expect fleet.replicas[1].keys() == ["body", "title"]
}
