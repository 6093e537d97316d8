// How the line is formed, and how a week's cartons are dealt along it. The page previews a week
// with the same code that the server confirms it with.
import ./cartons { Cartons, max_order }
import ./money { Money, Price }

// What a household asks for in one week, which is 0 if it skips. `missed` is how many cartons it
// has gone short by in all past weeks, and `number` is lower for one that signed up earlier.
// `empty_weeks` is how often it has asked and got nothing, since it was last dealt a carton.
// `revision` counts the changes to what it orders for this week. `price` is what it pays for each
// carton, which was nothing in the weeks that were saved before there were prices.
pub data Request {
  key id: Text,
  name: Text,
  number: Int,
  missed: Int,
  empty_weeks: Int = 0,
  asked: Cartons,
  revision: Int = 0,
  price: Price = 0,
}

pub data Share { request: Request, got: Cartons } where got <= request.asked

pub fn Share.short(self) -> Cartons {
  claim result + @got == @request.asked

  // A skipped week never counts as going short.
  claim if @request.asked == 0 { result == 0 }

  @request.asked - @got
}

pub fn Share.charge(self) -> Money { @request.price * @got }

// Without this, a small order could go without for good, since large ones miss cartons faster.
pub fn head_start(empty_weeks: Int) -> Int {
  if empty_weeks >= 2 { empty_weeks } else { 0 }
}

pub fn line_up(requests: [Request]) -> List<Request> {
  claim is_permutation(result, requests)
  claim is_in_order(result)

  requests.sorted_by(request => (-head_start(request.empty_weeks), -request.missed, request.number))
}

pub spec fn is_in_order(line: [Request]) -> Bool {
  every ahead in 0..line.size {
    every behind in ahead + 1..line.size { may_go_before(line[ahead], line[behind]) }
  }
}

spec fn may_go_before(first: Request, second: Request) -> Bool {
  if first.empty_weeks != second.empty_weeks and max(first.empty_weeks, second.empty_weeks) >= 2 {
    return first.empty_weeks > second.empty_weeks
  }

  first.missed > second.missed or (first.missed == second.missed and first.number <= second.number)
}

// The front of the line is number 1.
pub data Place { number: Int, out_of: Int }

pub fn place_in(line: [Request], id: Str) -> Place? {
  claim is_place_in(line, id, result)

  index = try line.find_where(request => request.id == id)
  Place { number: index + 1, out_of: line.size }
}

pub spec fn is_place_in(line: [Request], id: Str, told: Place?) -> Bool {
  place = told else return every request in line { request.id != id }
  place.out_of == line.size and line.get(place.number - 1)?.id == id
}

// Deals as one deals cards: a carton to each household that still wants one, from the front of the
// line to the back, and then round again.
pub fn deal(line: [Request], on_hand: Size) -> List<Share> {
  claim result.size == line.size
  claim every place in 0..line.size { result[place].request == line[place] }

  // No carton is made up, and none is held back while someone is short.
  claim result.sum(share => share.got) == min(on_hand, line.sum(request => request.asked))

  claim every ahead in 0..result.size {
    every behind in ahead + 1..result.size { is_fair(result[ahead], result[behind]) }
  }

  var shares = line.map(request => Share { request, got: 0 }), left = on_hand
  for pass in 1..=max_order {
    invariant has_reached(shares, line, pass, 0)
      and shares.sum(share => share.got) + left == on_hand

    for place, request in line {
      invariant has_reached(shares, line, pass, place)
        and shares.sum(share => share.got) + left == on_hand

      if left == 0 { return shares }
      if request.asked >= pass {
        shares[place] = Share { request, got: pass }
        left -= 1
      }
    }
  }

  shares
}

pub spec fn is_dealt_along(line: [Request], shares: [Share]) -> Bool {
  shares.size == line.size and every ahead in 0..line.size {
    shares[ahead].request == line[ahead]
      and every behind in ahead + 1..line.size { is_fair(shares[ahead], shares[behind]) }
  }
}

// Two lines may differ in every price, and in all else but their orders, and are still dealt alike.
pub proof fn only_orders_set_the_deal(line: [Request], other: [Request], on_hand: Size) {
  require line.size == other.size, every at in 0..line.size { line[at].asked == other[at].asked }
  claim every at in 0..line.size { deal(line, on_hand)[at].got == deal(other, on_hand)[at].got }
}

// Those ahead of `place` have had their turn in this pass, and the rest haven't.
spec fn has_reached(shares: [Share], line: [Request], pass: Int, place: Int) -> Bool {
  shares.size == line.size and every i in 0..line.size {
    shares[i].request == line[i]
      and shares[i].got == min(line[i].asked, if i < place { pass } else { pass - 1 })
  }
}

// A household that goes short gets at least as many as one behind it, and at most one fewer than
// one ahead of it.
spec fn is_fair(ahead: Share, behind: Share) -> Bool {
  (ahead.got == ahead.request.asked or ahead.got >= behind.got)
    and (behind.got == behind.request.asked or behind.got >= ahead.got - 1)
}

pub data Totals { asked: Int, dealt: Int, short: Int, spare: Int, charged: Money }

pub fn Totals.new(shares: [Share], on_hand: Int) -> Totals {
  (asked, dealt) = (shares.sum(share => share.request.asked), shares.sum(share => share.got))
  charged = shares.sum(share => share.charge())
  Totals { asked, dealt, short: asked - dealt, spare: on_hand - dealt, charged }
}
