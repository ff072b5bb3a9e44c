# Notes
## Open questions about the spec
None.

## Rules that must always hold
1. No unit is lost or made up. For every kind, what's shipped and what remains add up to the starting stock. Units on hand are never shipped, passed to anyone else, or counted in the stock that remains.
2. Nobody gets more surplus than their limit, counting what they have on hand. One that is over it already gets nothing that adds to its surplus.
3. A sealed-only pack is never opened.
4. Nobody gets a pack that doesn't lower their penalty. That's true of the finished plan too: taking any one pack out of a shipment would raise it.
5. The shortage, surplus and penalty that a plan reports are those of the goods that it ships, together with the units on hand. A shipment's packs, loose units and units are only what is sent.
6. Nobody goes short while stock that would help them, and that they may have, is left over.
7. Nobody is worse off than with nothing, and no exchange raises anyone's penalty.
8. Loose units make no surplus, and no pack is opened that the leftover loose units would fill.
9. Every request that isn't refused gets a plan, without a panic.
10. No pack that may be opened is shipped whole, if a sealed-only one that stays in stock has no more units and would do as well in its place.

Scarce goods are also shared by these, where units on hand count toward a share or a coverage, and both are measured against the whole need:
- Nobody gets a loose unit while another recipient that pays to lack that kind has a smaller share of its need for it.
- Among those that a pack in stock could help, the worst covered is served first. When opening to fit, that's about the sealed-only packs in its first step.
- Of the recipients that could make the same exchange and would gain by it, the worst covered gets it first, one pack at a time. Who would gain, and who is worst covered, are judged as they stand when it's made.

All of those hold whether or not a request opens to fit. The *pool* is all the units that are loose, or in packs that may be opened.
- When opening to fit, each recipient gets the same units of each kind as if every pack that may be opened had been given as loose units.
- When opening to fit, nobody gets a unit from the pool, loose or in a whole pack, and ends with a surplus of that kind. Nor does it get one while another that pays to lack that kind has a smaller share of its need for it.

A crowd of shops whose packs don't change doesn't multiply the time that a few large recipients take.

A program that was written before opening to fit or units on hand builds unchanged, unless it takes a `Need` apart field by field. It gets the same plan as it did then, unless there's an exchange or a pack goes back.

## Other rules
- For serving and exchanges, coverage is the units that a recipient has, on hand or sent, surplus left out, divided by those that it needs, with each unit weighed by its shortage penalty. If it needs none by that measure, it's fully covered. A kind that nobody stocks still counts.
- Unless a request opens to fit, loose units come last. So a pack that may be opened can go out whole with a surplus, none is held back for opening, and a larger sealed-only pack doesn't go before it.
- Of two recipients that are equally covered, the one with the higher penalty is served first, even if that comes from a surplus on hand, and then the one listed first.
- Of two packs that are equally useful, the one with fewer units is served, then a sealed-only one, and then the one listed first. An exchange takes the first pack type listed that helps and isn't waiting to be offered, and then only rule 10 settles a tie.
- A trade uses the stock before another recipient's pack.
- Trades for a pack in stock go through the pack types to give up, once a round and in the order listed, each for as long as anyone would gain by it. But every such pack goes to the worst covered of all who'd gain by any trade for it. If giving up the current type doesn't help that one, it gives up the first listed that does.
- When packs go back as useless, the pack types that were just served may be traded for before serving goes on. That's open to each recipient for as long as it would be served before the best covered of those that gave a pack back, as that one stood after giving. Other exchanges wait until a serving leaves no useless pack.
- A pack that's swapped, passed on or replaced by a sealed-only one comes from the willing holder that has the most of that pack type, chosen again for each pack. A tie goes to the one that would be served first. But holders that would gain by the exchange come before all those, in the order in which they'd be served.
- A pack that goes back to the stock is offered by serving, worst covered first, before an exchange may take it from there. So it waits until that round of exchanges has ended.
- A shortage whose penalty is 0 gets no loose units, and no pack is opened for it.
- Each kind's loose units are shared on their own, along with those in the packs that remain and may be opened. They go exactly as if one at a time, each to the recipient with the smallest share of its need for that kind, counting its whole packs and its units on hand. A tie goes to the higher shortage penalty for that kind, and then to the one listed first.
- Packs are opened for each kind in the order listed. Each pack type in stock is judged by the units that nobody would get if it alone filled the whole shortage of that kind, as if there were enough of it. The type with the fewest is opened, then the one with the most of that kind in a pack, and then the one listed first. If it runs out, the choice is made again for what's still short.
- A pack stays closed after all if the loose units that are left over would fill it. Pack types are tried for that in the order listed.
- When opening to fit, needless sealed packs go back in one pass: the recipients in the order listed, and for each the pack types in the order listed, as many of a type as qualify one after another. Units of a kind whose shortage penalty is 0 aren't replaced.
- Portions are put in whole packs by pack type: the most units first, then sealed-only ones, and then in the order listed. For each type, the recipients in the order listed get as many as are in stock and fit wholly inside what remains of their portions. A pack that went back may be used, and one with no units is never sent.
- When packs are opened for the rest of the portions, a unit counts as wasted only if nobody lacks it, just as when they're opened as a last resort. It needn't be in a portion.
- A surplus on hand counts toward the limit. A recipient that's over it already reports its whole surplus, and gets only goods that add none.
- A request is refused if units on hand make a surplus or a penalty too large for an Int. The `Problem` is `:penalty_too_large` for either, since a new case would stop a caller's `match` from building.
- Names are only labels, and needn't be different.
