# Reviews
## 2027-01-08: independent review
I read the code and its claims, and called the package from a program that had added it with `stet add`. I checked 200,000 small generated requests against the spec's rules with separate arithmetic, and tried ties, twin recipients, pack types in another order, mixed units, recipients of very different sizes, wide catalogs and each gap that README.md and NOTES.md name. No plan lost a unit, passed a limit, broke a seal or held a useless pack.

Below, `[5, 0] × 3` is three packs with those contents. A recipient pays 2 for a unit too few and 1 for a unit too many, unless it says otherwise.

### Bugs
All three have been fixed, but for what's left of 3 under Size, below.

1. **A recipient gets nothing, because an exchange ships the pack that could have been opened for it.** Packs: sealed `[5] × 1`, openable `[3] × 1`, sealed `[3] × 2`. A needs 6, with a shortage penalty of 9. B needs 2, with a surplus limit of 0. NOTES.md sends a sealed-only pack before an equal one that may be opened, so A should get both sealed 3s, and B 2 loose units. A got the openable pack, a sealed 3 stayed in stock, and B got nothing. Listing the last two pack types the other way round gave the right plan. The same happened when a sealed pack was the one given back, in a trade or as a spare.
2. **One of two identical recipients gets all of a scarce kind.** Two clinics each need 1,000,000 g of rice and 500 vaccines, whose shortage penalties are 1 and 100. The loose stock is 2,000,000 g and 500 vaccines. Serving the worst covered first gives 250 vaccines to each. The first clinic got 500, and the second none. NOTES.md allows a turn of a thousandth of the whole need, but only to save time.
3. **One large recipient among many small ones takes minutes.** Packs: sealed `[1, 2]` and `[1, 1]`, a million of each. A depot needs `[200000, 200000]`, and 5,000 shops need `[5, 8]` each, all with a surplus limit of 3. Alone, the depot took 0.02 s and the shops 0.01 s, and README.md says that time grows with the packs sent. Together they took 30 s. A random request with 20 pack types, a depot and 8,000 shops took 146 s for 219,000 packs.

### For the owner to decide
Each of these followed the spec, or a choice in NOTES.md, and could hurt a user. The owner has since accepted 1, 2, 6 and 8, and had 3, 4, 5 and 7 fixed.
1. **A pack that may be opened goes out whole, with a surplus that others lack.** With openable `[100] × 1` and three schools that need 34 each, one gets all 100, and two get nothing. Opening it would leave 2 units short in all. Likewise, a recipient that needs 3 gets a pack of 5 while 100 units lie loose.
2. **No pack is held back for a recipient that no whole pack suits.** With openable `[10] × 10`, one that needs 100 gets them all. One that needs 5, with a surplus limit of 0 and a shortage penalty of 100, gets nothing.
3. **Coverage counts every unit alike,** even of a kind that costs nothing to lack, or that nobody stocks. Two recipients need 10 pens, and there are 10 packs of one. If one also lists 1,000 of another kind with a shortage penalty of 0, it gets 9, and the other 1. Likewise, if two clinics each need 50,000 g of rice and 500 vaccines, and there are three 25,000 g sacks and 500 loose vaccines, the one that gets a sack less gets every vaccine.
4. **A pack that one trade frees can go to another trade, ahead of a recipient that has nothing.** Packs, all sealed: `[3, 1, 0] × 2`, `[5, 0, 0] × 1`, `[0, 0, 2] × 1`. A needs `[6, 2, 0]` (shortage penalty 9, limit 2), B `[5, 0, 2]` (shortage penalty 3, limit 0) and C `[5, 0, 0]` (limit 0). B gets two packs and C none. With the first two pack types listed the other way round, each gets one.
5. **The pack to open is chosen by what one pack wastes, however many it takes.** With openable `[1, 1] × 600` and `[50, 2] × 12`, a need of `[600, 0]` with a limit of 0 opens the 600 small packs, and leaves 600 units loose. The 12 large ones would leave 24.
6. **Size.** Whole packs go one at a time, so 100 million took 3.4 s. With 200 kinds, 200 pack types and 500 recipients, 300,000 packs took 12 s. Where a depot frees packs one by one and every shop wants them, time still grows with the square of the number of shops. The worst that I found took 5 s with 8,000.
7. **Kinds of very different sizes with one penalty can still be split unevenly.** Three recipients need `[725627, 489]`, with a limit of 0. The stock is openable `[25000, 0] × 61` and `[2857839, 166]` loose. One gets all 166, since a turn at the first kind is larger than the whole need for the second. Two stricter limits on a turn took 3 to 37 times as long, and didn't end it.
8. **A smaller pack that may be opened goes before a sealed-only one that's as useful.** Packs: sealed `[5] × 3` and openable `[3] × 1`, and every penalty is 1. A needs 4, and B needs 2 with a limit of 0. A gets the 3, and B nothing, though a 5 would suit A as well.
