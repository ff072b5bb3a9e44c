# Reviews
## 2027-01-08: independent review
I read the code and its claims, and called the package from a program that had added it with `stet add`. I checked 200,000 small generated requests against the spec's rules with separate arithmetic, and tried ties, twin recipients, pack types in another order, mixed units, recipients of very different sizes, wide catalogs and each gap that README.md and NOTES.md name. No plan lost a unit, passed a limit, broke a seal or held a useless pack.

Below, `[5, 0] × 3` is three packs with those contents. A recipient pays 2 for a unit too few and 1 for a unit too many, unless it says otherwise.

### Bugs
All three have been fixed, but for what's left of 3 under Size, below.

1. **A recipient gets nothing, because an exchange ships the pack that could have been opened for it.** Packs: sealed `[5] × 1`, openable `[3] × 1`, sealed `[3] × 2`. A needs 6, with a shortage penalty of 9. B needs 2, with a surplus limit of 0. NOTES.md sends a sealed-only pack before an equal one that may be opened, so A should get both sealed 3s, and B 2 loose units. A got the openable pack, a sealed 3 stayed in stock, and B got nothing. Listing the last two pack types the other way round gave the right plan. The same happened when a sealed pack was the one given back, in a trade or as a spare.
2. **One of two identical recipients gets all of a scarce kind.** Two clinics each need 1,000,000 g of rice and 500 vaccines, whose shortage penalties are 1 and 100. The loose stock is 2,000,000 g and 500 vaccines. Serving the worst covered first gives 250 vaccines to each. The first clinic got 500, and the second none. NOTES.md allows a turn of a thousandth of the whole need, but only to save time.
3. **One large recipient among many small ones takes minutes.** Packs: sealed `[1, 2]` and `[1, 1]`, a million of each. A depot needs `[200000, 200000]`, and 5,000 shops need `[5, 8]` each, all with a surplus limit of 3. Alone, the depot took 0.02 s and the shops 0.01 s, and README.md says that time grows with the packs sent. Together they took 30 s. A random request with 20 pack types, a depot and 8,000 shops took 146 s for 219,000 packs.

### For the owner to decide
Each of these followed the spec, or a choice in NOTES.md, and could hurt a user. The owner has since accepted 1, 2, 6 and 8, and had 3, 4, 5 and 7 fixed.
1. **A pack that may be opened goes out whole, with a surplus that others lack.** With openable `[100] × 1` and three schools that need 34 each, one gets all 100, and two get nothing. Opening it would leave 2 units short in all. Likewise, a recipient that needs 3 gets a pack of 5 while 100 units lie loose.
2. **No pack is held back for a recipient that no whole pack suits.** With openable `[10] × 10`, one that needs 100 gets them all. One that needs 5, with a surplus limit of 0 and a shortage penalty of 100, gets nothing.
3. **Coverage counts every unit alike,** even of a kind that costs nothing to lack, or that nobody stocks. Two recipients need 10 pens, and there are 10 packs of one. If one also lists 1,000 of another kind with a shortage penalty of 0, it gets 9, and the other 1. Likewise, if two clinics each need 50,000 g of rice and 500 vaccines, and there are three 25,000 g sacks and 500 loose vaccines, the one that gets a sack less gets every vaccine.
4. **A pack that one trade frees can go to another trade, ahead of a recipient that has nothing.** Packs, all sealed: `[3, 1, 0] × 2`, `[5, 0, 0] × 1`, `[0, 0, 2] × 1`. A needs `[6, 2, 0]` (shortage penalty 9, limit 2), B `[5, 0, 2]` (shortage penalty 3, limit 0) and C `[5, 0, 0]` (limit 0). B gets two packs and C none. With the first two pack types listed the other way round, each gets one.
5. **The pack to open is chosen by what one pack wastes, however many it takes.** With openable `[1, 1] × 600` and `[50, 2] × 12`, a need of `[600, 0]` with a limit of 0 opens the 600 small packs, and leaves 600 units loose. The 12 large ones would leave 24.
6. **Size.** Whole packs go one at a time, so 100 million took 3.4 s. With 200 kinds, 200 pack types and 500 recipients, 300,000 packs took 12 s. Where a depot frees packs one by one and every shop wants them, time still grows with the square of the number of shops. The worst that I found took 5 s with 8,000.
7. **Kinds of very different sizes with one penalty can still be split unevenly.** Three recipients need `[725627, 489]`, with a limit of 0. The stock is openable `[25000, 0] × 61` and `[2857839, 166]` loose. One gets all 166, since a turn at the first kind is larger than the whole need for the second. Two stricter limits on a turn took 3 to 37 times as long, and didn't end it.
8. **A smaller pack that may be opened goes before a sealed-only one that's as useful.** Packs: sealed `[5] × 3` and openable `[3] × 1`, and every penalty is 1. A needs 4, and B needs 2 with a limit of 0. A gets the 3, and B nothing, though a 5 would suit A as well.

## 2027-01-08: second review, after opening to fit and units on hand
I read the code and its claims, and called the package from a program that had added it. I compared 360,000 small generated requests with my own model of README.md and NOTES.md, which keeps the package's order of exchanges. They included both ways of opening, units on hand, ties, zeros and empty lists. All but 14 plans were identical, and in those 14 an exchange could choose among holders, which NOTES.md leaves open. I also timed 23,000 larger requests, with up to 200 pack types or thousands of shops, ran README.md's three examples and the demo, and tried the gaps that README.md and NOTES.md name. I found no fault in how units on hand are counted, or in the five steps of opening to fit.

The notation is as above, and there's no surplus limit unless one is given.

### Bugs
Both have been fixed.

1. **Two depots among thousands of shops take minutes.** Packs, all sealed: `[5, 3, 0] × 10,000`, `[0, 1, 2] × 1,000,000` and `[0, 4, 0] × 200,000`. The depots need `[800000, 900000, 500000]` and `[500000, 400000, 900000]`, and after them 10,000 shops need `[0, 7, 1]` each, all with a limit of 5. It should take about a second, since the depots alone took 0.14 s and the shops 0.03 s, and together everyone gets the same packs as then. It took 230 s. This isn't the square of the number of shops, which the owner accepted at 5 s for 8,000. With 1,000, 2,500 and 5,000 shops it took 16, 45 and 100 s, and with 1,000 shops and a tenth of the stock and of the depots' needs, 2 s.
2. **A scarce exchange can go to the better covered of two recipients that want it.** Packs, all sealed, one of each: `[2, 1, 1]`, `[0, 2, 2]`, `[0, 4, 0]` and `[0, 0, 1]`. A needs `[0, 1, 1]`, B `[0, 3, 3]` and C `[0, 5, 2]`. Serving gives A the `[0, 0, 1]`, B the `[0, 4, 0]` and C the `[0, 2, 2]`. An exchange takes the first pack type listed that helps, so B swaps with C. Then A can take the `[2, 1, 1]` and pass its pack on, and B and C would each gain 2 by it. C has 4/7 of its need and B 4/6, so by NOTES.md C should get it, for penalties of 2, 4 and 4. B got it, for 2, 2 and 6, whether or not the request opened to fit. Likewise, with sealed `[2, 1] × 1`, `[1, 4] × 3`, `[0, 3] × 2` and `[1, 3] × 2`, and needs of `[3, 7]`, `[7, 9]`, `[1, 6]` and `[1, 4]`, the last, at 80%, swaps a `[1, 3]` for a `[1, 4]` ahead of the second, at 75%. The penalties were 4, 8, 0 and 0, and should be 4, 6, 0 and 2. It's rare, and the harm is small: I found five such requests.

### For the owner to decide
Each of these follows a ticket, or a choice in NOTES.md, and could hurt a user. The owner has since accepted them all, but had the message in 2 mended.
1. **A few leftover units can stop a whole delivery.** The stock is sealed `[0, 12] × 20`. A shop needs `[0, 11]`, with a limit of 5, and gets a pack. If it has `[6, 0]` on hand, of a kind that isn't even in the pack, it gets nothing. The limit could count only the surplus that's sent.
2. **One recipient's units on hand can get everyone's request refused,** though the ticket says that they change no refusal. A shop that needs 10, has 12 and gives `Int.max_value()` as its surplus penalty, to mean "never", does that. If it's a surplus that's too large, the message still blames the penalty, even when that's 0.
3. **An overstocked shop wins a tie.** The stock is sealed `[0, 4] × 1`. A and B each need `[4, 4]`. A has `[4, 0]` and B `[99, 0]`, and B gets the pack.
4. **Having one kind on hand can cost a recipient all of another.** Two clinics need `[50000, 500]` of rice and vaccines, with shortage penalties of 1 and 100 and a limit of 0. The stock is sealed `[0, 50] × 10`. If one has its rice on hand, it gets no vaccines, and the other gets all 500.
5. **Opening to fit can spoil a perfect plan.** The stock is sealed `[5, 5] × 1` and openable `[10, 0] × 1`. A needs `[10, 0]` and B `[5, 5]`. By default each gets exactly its need. Opening to fit opens a pack, and sends A a surplus of `[0, 5]`, which B then lacks.
6. **Opening to fit can leave an exact fit in stock.** The stock is sealed `[4] × 1`, sealed `[7] × 1` and 2 loose. A needs 2, with a shortage penalty of 9, and B needs 4. A gives the `[4]` back for the loose units, and it stays in stock while B gets the `[7]`.
7. **One missing unit keeps everyone's needless surplus, when opening to fit.** The stock is sealed `[100, 0] × 1` and `[500, 0]` loose. A needs `[34, 0]`, and gets 34 loose. If B needs `[0, 1]`, which nobody stocks, A gets the 100.
8. **Wide catalogs can be slower than README.md's figures suggest.** A random request with 200 pack types, 20 kinds, three depots and one shop took 71 s for 330,000 packs.

## 2027-01-08: third review, of fairness at real sizes
The second review compared plans only for small requests, and left out the choice among holders. So I called the package from a program that had added it, and compared twin recipients in 5.7 million requests with tens to thousands of packs. I also replayed the exchanges of 970,000 requests in a model, to see who was passed over. Both of the second review's bugs are still open.

These found no fault:
- With nothing on hand, 60,000 plans were the same as those of the versions before the last two tickets.
- On 30,000 requests each, nobody's units changed when I asked again, multiplied every penalty by 7 × 10^13, added empty or sold-out pack types or a recipient that needs nothing, or gave the pool as loose units when opening to fit.
- Each total is accepted at 10^18 and refused at one more. Empty, repeated and odd names do no harm.
- Of 1.8 million timed requests with a few large recipients, and 6,000 with 4,000 small ones, none was slow.

The notation is as above. All the packs are sealed, and there's no surplus limit unless one is given.

### Bugs
All three have been fixed.

They're rare in random requests: twins' penalties were more than 5% of their whole need's apart in 540 of 1.5 million requests with a third recipient and a limit, and in 80 of 4.2 million with the twins alone. Opening to fit doesn't help.

1. **One of two identical recipients gets all 80 of the packs that they could share, and the other gets none of a kind.** Packs: `[4, 0] × 100` and `[1, 3] × 100`. A and B each need `[100, 300]`, and C `[300, 60]`, all with a limit of 0. Serving gives each twin 25 of the `[4, 0]`, and C then wants 20 of those passed on. The twins should end about level: if each passes on 10, each gets `[100, 120]`, with a penalty of 360, and C gets the same as now. A got `[100, 0]` and B `[100, 240]`, with penalties of 600 and 120, or 25% and 85% of their needs. NOTES.md lets a traded pack come from any holder, but the owner has twice had such a split between twins fixed. NOTES.md is broken here too: after B had passed on two, it was 25% covered and would have gained by the same exchange as C, from A, yet C, at 80%, got the other 18.
2. **With nobody else in the request, one twin gets 265 scarce packs and the other 35.** Packs: `[3, 3] × 300`, `[1, 2] × 200` and `[6, 1] × 300`. A and B each need `[1000, 1500]`, with a limit of 5. Each should get about 150 of the `[3, 3]`, with a penalty of about 1,550. A plain model of README.md's steps 1 and 2, taken in turn, gives that, and so does the package if the limit is 4 or 6. A got `[1004, 440]` and B `[1002, 1011]`, with penalties of 2,124 and 980. B replaced over 100 of its `[6, 1]` from the stock, and rose to 80% covered, while A stayed at 58%.
3. **A whole run of scarce exchanges can go to the best covered.** This may be the second review's bug 2, but the harm isn't small. Packs: `[2, 1, 2] × 5`, `[5, 0, 0] × 20` and `[3, 0, 2] × 20`. A and B each need `[40, 40, 100]`, C `[20, 50, 60]` and D `[100, 20, 0]`, all with a limit of 0. Fifteen `[5, 0, 0]` are passed on. From the fourth, C is the worst covered of those that would gain by one, so by NOTES.md it should get that one. A plain model leaves D at 62% to 67%, depending on the holders that it picks. D got all 15, and rose from 21% to 83%, while C stayed at 19%, and A and B at 28%.

   A smaller case of the wrong order, which may have another cause: the packs are `[5, 3] × 5`, `[3, 4] × 30`, `[6, 2] × 50` and `[1, 2] × 30`, and the needs are `[50, 100]` twice, `[20, 0]` and `[40, 80]`, with every penalty 1 and a limit of 5. The first got 4, 6, 0 and 12 packs of those types. Ranking the recipients as they stand at each exchange gives it 3, 7, 0 and 14.

### For the owner to decide
Each of these is within what README.md or NOTES.md says, and could hurt a user. The owner has since accepted them all.
1. **A lone recipient can get none of a kind, while an exact fit stays in stock.** The stock is `[5, 0] × 100` and `[1, 1] × 100`, and the need is `[50, 50]`, with a limit of 0. It gets `[50, 0]`, where fifty `[1, 1]` would be perfect, since no exchange gives several packs for one. With `[2, 0]` in place of `[5, 0]`, the order of the pack types decides between those two plans.
2. **Listing cartons one by one takes gigabytes.** Twenty recipients each need `[2500, 1250]`. As one pack type, `[10, 5] × 5,000` took under a millisecond. As 5,000 types of one carton each, such as a list by serial number, it took 11 s and 4.3 GB. I stopped a request with 6,000 cartons of random contents at 5.7 GB. README.md says how time grows with the pack types, but not memory.
3. **Unrelated products take a thousand times as long in one request.** There are 150 styles, each with four kinds of its own, and packs of `[1, 2, 2, 1]`, `[2, 2, 1, 0]` and `[0, 1, 2, 2]`, 600 of each. Each of 300 shops needs a random 2 to 10 of every kind. One request took 126 s. A request for each style took 0.12 s in all, and the total penalty was within 0.1%. README.md doesn't suggest splitting a request.
