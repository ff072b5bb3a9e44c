// A slow and plain version of the rounds of serving and exchanges. It looks at everyone afresh for
// each pack that moves, and calls none of the package's code.

import mixedpacks { Request }
import ./model { fits, penalty, plus, serve, served, stock_of, units_in, worst_covered }

// `sent` is the packs that each recipient has.
type Placing { request: Request, sent: List<List<Int>> }

// The whole packs that each recipient ends with.
pub fn placed(request: Request) -> List<List<Int>> {
  var placing = Placing { request, sent: served(request) }
  loop {
    before = placing.sent
    placing.give_back_spares()
    if placing.sent == before { placing.exchange() }
    if placing.sent == before { placing.save_openable_packs() }
    if placing.sent == before { return before }
    serve(request, edit placing.sent)
  }
}

// The packs that each recipient has after one round of exchanges.
pub fn exchanged(request: Request, sent: [List<Int>]) -> List<List<Int>> {
  var placing = Placing { request, sent }
  placing.exchange()
  placing.sent
}

fn Placing.stock(self) -> List<Int> { stock_of(@request, @sent) }

// A recipient's packs if it gave one up and took another. Either may be none.
fn Placing.after(self, who: Int, given: Int?, taken: Int?) -> List<Int> {
  var packs = copy @sent[who]
  if given is some(pack) { packs[pack] -= 1 }
  if taken is some(pack) { packs[pack] += 1 }
  packs
}

fn Placing.move(edit self, who: Int, given: Int?, taken: Int?) {
  @sent[who] = @after(who, given, taken)
}

// Whether a recipient could make a move, and its penalty would fall by at least so much.
fn Placing.gains(self, who: Int, given: Int?, taken: Int?, least: Int) -> Bool {
  if given is some(pack) and @sent[who][pack] == 0 { return false }
  recipient = @request.recipients[who]
  units = units_in(@request, @after(who, given, taken))
  fits(recipient, units)
    and penalty(recipient, units_in(@request, @sent[who])) - penalty(recipient, units) >= least
}

fn Placing.worst_of(self, qualifies: fn(Int) -> Bool) -> Int? {
  worst_covered(@request, @sent.map(packs => units_in(@request, packs)), qualifies)
}

// Who gives up a pack for another, when someone else asks for it.
fn Placing.holder(self, given: Int, taken: Int, asker: Int?) -> Int? {
  willing = List
    .filled_by(@sent.size, who => who)
    .filter(who => who != asker and @gains(who, given, taken, 0))
  most = try willing.map(who => @sent[who][given]).max()
  @worst_of(who => willing.has(who) and @gains(who, given, taken, 1))
    else @worst_of(who => willing.has(who) and @sent[who][given] == most)
}

fn Placing.give_back_spares(edit self) {
  for who in 0..@sent.size {
    for pack in 0..@request.packs.size {
      while @gains(who, pack, none, 0) { @move(who, pack, none) }
    }
  }
}

fn Placing.exchange(edit self) {
  var offered = @stock()
  for wanted in 0..offered.size {
    for other in 0..offered.size {
      if other == wanted { continue }
      while offered[wanted] > 0
          and @worst_of(who => @gains(who, other, wanted, 1)) is some(trader) {
        offered[wanted] -= 1
        @move(trader, other, wanted)
      }

      while @stock()[wanted] == 0 and @get_from_holder(wanted, other, in_place_of: other) {}
      while @stock()[wanted] == 0 and offered[other] > 0 and @get_from_holder(wanted, other) {
        offered[other] -= 1
      }
    }
  }
}

// Moves one pack from a holder, which takes another, to the worst covered that could get one so.
fn Placing.get_from_holder(edit self, wanted: Int, other: Int, in_place_of: Int? = none) -> Bool {
  asker = @worst_of(who => {
    @gains(who, in_place_of, wanted, 1) and @holder(wanted, other, who) is not none
  }) else return false

  holder = @holder(wanted, other, asker) else panic("it was just found")
  @move(holder, wanted, other)
  @move(asker, in_place_of, wanted)
  true
}

fn Placing.save_openable_packs(edit self) {
  packs = copy @request.packs
  for given, shipped in packs {
    for taken, left in packs {
      if shipped.seal == :sealed_only or left.seal == :may_open { continue }
      if left.contents.sum() > shipped.contents.sum() { continue }
      while @stock()[taken] > 0 and @holder(given, taken, none) is some(holder) {
        @move(holder, given, taken)
      }
    }
  }
}
