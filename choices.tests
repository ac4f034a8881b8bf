// Each of these obstacles is passed by setting any one of its accounts aside.
fn singly(obstacles: List<List<Size>>) -> List<Obstacle> {
  obstacles.map(accounts => accounts.map(account => [account].list()))
}

fn accept_all(allowance: Allowance, obstacles: List<Obstacle>) -> List<Choice> {
  var search = Search(allowance, obstacles)
  while search.next() is some(choice) { search.accept(choice) }
  search.accepted
}

test "with nothing in the way, the only choice sets nobody aside" {
  expect accept_all(each(0, 3), []) == [[]]
}

test "choices come by size and then by account, and none contains an earlier one" {
  expect accept_all(9, singly([[3, 0], [2, 3], [1, 3, 4]])) == [[3], [0, 1, 2], [0, 2, 4]]
  expect accept_all(2, singly([[3, 2], [1, 0]])) == [[0, 2], [0, 3], [1, 2], [1, 3]]
}

test "no choice goes over the allowance, or gets past an obstacle with no accounts" {
  expect accept_all(1, singly([[0, 1], [2, 3]])) == []
  expect accept_all(Int.max_value(), singly([[0, 1], []])) == []
}

test "a choice only gets past an obstacle by setting a whole group aside" {
  obstacles: List<Obstacle> = [[[4, 0, 2], [3]], [[0, 1], [2, 3]]]
  expect accept_all(1, obstacles) == []
  expect accept_all(3, obstacles) == [[2, 3], [0, 1, 3]]
  expect accept_all(4, obstacles) == [[2, 3], [0, 1, 3], [0, 1, 2, 4]]
}

test "an obstacle can be added along the way" {
  var search = Search(2, singly([[0, 1]]))
  expect search.next() == [0]
  search.block([[1], [2]])
  expect search.next() == [1]
  search.accept([1])
  expect search.next() == [0, 2]
}

test "an obstacle is dropped if the others block every choice without it" {
  expect obstacles_needed(singly([[0, 1], [1, 2], [0, 2]]), 1) == [0, 1, 2]
  expect obstacles_needed(singly([[0, 1], [1], [2], [2]]), 1) == [1, 3]
  expect obstacles_needed(singly([[0], [], [1]]), 5) == [1]
}
