test "the earliest move comes first, unless it's waiting on a cell that hasn't been woken" {
  var queue = Queue.of(4)
  expect queue.pop() == 0
  queue.wait(0, cell: 7)
  expect queue.pop() == 1
  queue.wait(1, cell: 8)
  expect queue.pop() == 2
  queue.wake([8, 9])
  expect [queue.pop(), queue.pop(), queue.pop()] == [1, 3, none]
  queue.wake([7, 8])
  expect [queue.pop(), queue.pop()] == [0, none]
}
