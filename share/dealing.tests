fn line_of(orders: [Cartons]) -> List<Request> {
  List.filled_by(orders.size, number => {
    Request { id: "{number}", name: "", number, missed: 0, asked: orders[number] }
  })
}

fn dealt(orders: [Cartons], on_hand: Size) -> List<Int> {
  deal(line_of(orders), on_hand).map(share => Int(share.got))
}

test "everyone gets a first carton before anyone gets a second" {
  expect dealt([3, 1, 2], 2) == [1, 1, 0]
  expect dealt([3, 1, 2], 4) == [2, 1, 1]
  expect dealt([3, 1, 2], 5) == [2, 1, 2]
}

test "a good week fills every order, and no more" { expect dealt([12, 0, 2], 50) == [12, 0, 2] }

test "there may be no eggs, or nobody to deal to" {
  expect dealt([2, 1], 0) == [0, 0]
  expect dealt([], 5).is_empty()
}

test "whoever has missed most goes first, and a tie goes to whoever signed up first" {
  requests = [(3, 1), (0, 0), (2, 4), (1, 1)].map(((number, missed)) => {
    Request { id: "{number}", name: "", number, missed, asked: 1 }
  })

  expect line_up(requests).map(request => request.number) == [2, 1, 3, 0]
}

test "two or more empty weeks go ahead of any missed cartons, and one doesn't" {
  ranks = [(0, 9, 0), (1, 1, 1), (2, 2, 2), (3, 4, 2), (4, 3, 3), (5, 4, 2)]
  requests = ranks.map(((number, missed, empty_weeks)) => {
    Request { id: "{number}", name: "", number, missed, empty_weeks, asked: 1 }
  })

  expect line_up(requests).map(request => request.number) == [4, 3, 5, 2, 0, 1]
}

test "dealing matches a queue in which each takes a carton and goes to the back" (
  orders: List<Cartons>,
  on_hand: u8,
) {
  var got = List.filled(orders.size, 0), queue = Deque<Int>(), left = Int(on_hand)
  for place in 0..orders.size { queue.push_back(place) }
  while left > 0 {
    place = queue.pop_front() else break
    if got[place] == orders[place] { continue }
    got[place] += 1
    left -= 1
    queue.push_back(place)
  }

  expect dealt(orders, on_hand) == got
}
