// Which loans fail can depend on the order of the tries.
test "a function that's already waiting keeps its place in the queue, and is marked as changed" {
  var due = Worklist { is_waiting: [false, false], has_changed: [false, false] }
  for id in 0..u32(2) { due.add(id) }
  expect due.look_ahead(window) == [0, 1]
  expect not due.pop()

  due.add(1)
  due.add(0)
  expect due.pop()
  expect due.look_ahead(window) == [0]
}
