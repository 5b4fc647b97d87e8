import ./nodes { Rules, Status }

// A node whose children each ended at once, with these statuses.
fn failed_node(name: Str, statuses: [Status]) -> Node {
  var node = Node.new(name, Rules { duration: 1m, restarts: statuses.size - 1, hang_after: 1m })
  for status in statuses {
    node.start(0s)
    node.end_attempt(status, 0s)
  }

  node
}

test "each kind of status is spelled out" {
  node = failed_node("a", [:exited(3), :killed(11), :never_exited])
  expect final_list([node]) == """
    NODE  RESULT  RESTARTS  CHILDREN
    a     failed         2  ended early after 0s: exit code 3
                            ended early after 0s: signal 11
                            still there after 0s: no exit was seen
    0 passed, 1 failed

    """
}

test "the list has every exit status, however many children a node had" {
  children = each(1, 4, 1000)
  codes = List.filled_by(2 * children, code => code)
  statuses = codes.map(code => Status.exited(code))
  lines = final_list([
    failed_node("a", statuses[..children]),
    failed_node("b", statuses[children..]),
  ]).lines()

  expect lines[1..lines.size - 1].map(line => line.words().last()?.to_int())
    == codes.map(code => some(code))
  expect lines[1 + children].words().list().first_items(3) == ["b", "failed", "{children - 1}"]
}
