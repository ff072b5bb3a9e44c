import ./requests { PackType, Recipient, Request }

test "a line stays short however often the same recipients join it" {
  request = Request {
    kinds: ["pens"],
    packs: [PackType { name: "box", contents: [1], stock: 1000, seal: :sealed_only }],
    recipients: [Recipient("bare", [5], 1, 1), Recipient("depot", [2000], 1, 1)],
  }

  var ledger = Ledger(request), line = Line()
  for _ in 0..1000 {
    ledger.send(1, 0)
    for who in ledger.recipients() {
      line.join(ledger, :take_one(0), bid_of(ledger, who, :take_one(0)) else panic("it's short"))
    }
  }

  expect line.bids.size < 2 * few_bids
  expect line.first(ledger, :take_one(0), Set())?.turn == ledger.turn(0)
  expect line.first(ledger, :take_one(0), Set.of([0]))?.turn == ledger.turn(1)
}
