// A slow and plain version of the rounds of serving and exchanges. It looks at everyone afresh for
// each pack that moves, and calls none of the package's code.

import mixedpacks { Request }
import ./model { Rank, fits, penalty, rank_of, serve, stock_of, units_in }

// `sent` is the packs that each recipient has.
type Placing { request: Request, sent: List<List<Int>> }

// The whole packs that each recipient ends with.
pub fn placed(request: Request) -> List<List<Int>> {
  nothing = List.filled(request.packs.size, 0)
  var placing = Placing { request, sent: List.filled(request.recipients.size, nothing) }
  loop {
    stock_before_serving = placing.stock()
    serve(request, edit placing.sent)
    served = placing.sent
    placing.give_back_spares()
    if placing.sent != served { placing.trade_behind_givers(stock_before_serving, served) }
    if placing.sent == served { placing.exchange() }
    if placing.sent == served { placing.save_openable_packs() }
    if placing.sent == served { return served }
  }
}

// The packs that each recipient has after one round of exchanges.
pub fn exchanged(request: Request, sent: [List<Int>]) -> List<List<Int>> {
  var placing = Placing { request, sent }
  placing.exchange()
  placing.sent
}

fn Placing.everyone(self) -> List<Int> { List.filled_by(@sent.size, who => who) }

fn Placing.rank(self, who: Int) -> Rank { rank_of(@request, who, units_in(@request, @sent[who])) }

fn Placing.stock(self) -> List<Int> { stock_of(@request, @sent) }

// A recipient's packs if it gave one up and took another. Either may be none.
fn Placing.after(self, who: Int, given: Int?, taken: Int?) -> List<Int> {
  var packs = copy @sent[who]
  if given is some(pack) { packs[pack] -= 1 }
  if taken is some(pack) { packs[pack] += 1 }
  packs
}

fn Placing.move(edit self, who: Int, given: Int?, taken: Int?) {
  @sent[who] = @after(who, given, taken)
}

// Whether a recipient could make a move, and its penalty would fall by at least so much.
fn Placing.gains(self, who: Int, given: Int?, taken: Int?, least: Int) -> Bool {
  if given is some(pack) and @sent[who][pack] == 0 { return false }
  recipient = @request.recipients[who]
  units = units_in(@request, @after(who, given, taken))
  fits(recipient, units)
    and penalty(recipient, units_in(@request, @sent[who])) - penalty(recipient, units) >= least
}

fn Placing.worst_of(self, qualifies: fn(Int) -> Bool) -> Int? {
  @everyone().filter(qualifies).min_by(who => @rank(who))
}

// Who gives up a pack for another, when someone else asks for it.
fn Placing.holder(self, given: Int, taken: Int, asker: Int?) -> Int? {
  willing = @everyone().filter(who => who != asker and @gains(who, given, taken, 0))
  most = try willing.map(who => @sent[who][given]).max()
  @worst_of(who => willing.has(who) and @gains(who, given, taken, 1))
    else @worst_of(who => willing.has(who) and @sent[who][given] == most)
}

fn Placing.give_back_spares(edit self) {
  for who in 0..@sent.size {
    for pack in 0..@request.packs.size {
      while @gains(who, pack, none, 0) { @move(who, pack, none) }
    }
  }
}

// `served` is everyone's packs after this round's serving.
fn Placing.trade_behind_givers(edit self, stock_before_serving: [Int], served: [List<Int>]) {
  givers = @everyone().filter(who => @sent[who] != served[who])
  best_giver = givers.map(who => @rank(who)).max_by(rank => rank)
  var offered = stock_of(@request, served)
  for wanted, count in stock_before_serving {
    if offered[wanted] < count { @trade(edit offered, wanted, best_giver) }
  }
}

// Trades with the stock, for those whose rank is before the bar, if there is one.
fn Placing.trade(edit self, edit offered: List<Int>, wanted: Int, bar: Rank? = none) {
  types = List.filled_by(offered.size, pack => pack)
  for usual in types {
    while offered[wanted] > 0 and @everyone().any(who => @gains(who, usual, wanted, 1)) {
      trader =
        @worst_of(who => types.any(pack => @gains(who, pack, wanted, 1))) else panic("one gains")
      if bar is some(rank) and @rank(trader) >= rank { return }

      helpful = types.filter(pack => @gains(trader, pack, wanted, 1))
      offered[wanted] -= 1
      @move(trader, if helpful.has(usual) { usual } else { helpful[0] }, wanted)
    }
  }
}

fn Placing.exchange(edit self) {
  var offered = @stock()
  for wanted in 0..offered.size {
    @trade(edit offered, wanted)
    for other in 0..offered.size {
      if other == wanted { continue }
      while @stock()[wanted] == 0 and @get_from_holder(wanted, other, in_place_of: other) {}
      while @stock()[wanted] == 0 and offered[other] > 0 and @get_from_holder(wanted, other) {
        offered[other] -= 1
      }
    }
  }
}

// Moves one pack from a holder, which takes another, to the worst covered that could get one so.
fn Placing.get_from_holder(edit self, wanted: Int, other: Int, in_place_of: Int? = none) -> Bool {
  asker = @worst_of(who => {
    @gains(who, in_place_of, wanted, 1) and @holder(wanted, other, who) is not none
  }) else return false

  holder = @holder(wanted, other, asker) else panic("it was just found")
  @move(holder, wanted, other)
  @move(asker, in_place_of, wanted)
  true
}

fn Placing.save_openable_packs(edit self) {
  packs = copy @request.packs
  for given, shipped in packs {
    for taken, left in packs {
      if shipped.seal == :sealed_only or left.seal == :may_open { continue }
      if left.contents.sum() > shipped.contents.sum() { continue }
      while @stock()[taken] > 0 and @holder(given, taken, none) is some(holder) {
        @move(holder, given, taken)
      }
    }
  }
}
