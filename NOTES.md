# Notes
README.md defines *coverage*, *share*, *pool* and *portion*.

## Rules that must always hold
These hold whether or not a request opens to fit.
1. No unit is lost or made up. For every kind, what's shipped and what remains add up to the starting stock. Units on hand are never shipped, passed to anyone else, or counted in the stock that remains.
2. Nobody gets more surplus than their limit, counting what they have on hand. One that is over it already gets nothing that adds to its surplus.
3. A sealed-only pack is never opened.
4. Nobody gets a pack that doesn't lower their penalty. That's true of the finished plan too: taking any one pack out of a shipment would raise it.
5. The shortage, surplus and penalty that a plan reports are those of the goods that it ships, together with all the units on hand. A shipment's packs, loose units and units are only what is sent.
6. Nobody goes short while stock that would help them, and that they may have, is left over.
7. Nobody is worse off than with nothing, and no exchange raises anyone's penalty.
8. Nobody gets a loose unit and ends with a surplus of that kind, and no pack is opened that the leftover loose units would fill.
9. Every request that isn't refused gets a plan, without a panic.
10. No pack that may be opened is shipped whole, if a sealed-only one that stays in stock has no more units and would do as well in its place.
11. Nobody gets a loose unit while another recipient that pays to lack that kind has a smaller share of its need for it. That's judged as if the units went one at a time. A tie goes to the higher shortage penalty for that kind, and then to the one listed first.
12. Among those that a pack in stock could help, the worst covered is served first. When opening to fit, that's about the sealed-only packs in its first step.
13. Of the recipients that could make the same exchange and would gain by it, the worst covered gets it first, one pack at a time. Who would gain, and who is worst covered, are judged as they stand when it's made.
14. When opening to fit, each recipient gets the same units of each kind as if every pack that may be opened had been given as loose units. So what rules 8 and 11 say of getting a loose unit holds for every unit from the pool, even one that travels in a whole pack.
15. A crowd of shops whose packs don't change doesn't multiply the time that a few large recipients take.

## Other rules
### Requests
- Names are only labels, and needn't be different.

### Serving
- A recipient that pays to lack nothing is fully covered. A kind that nobody stocks still counts in coverage.
- Of two recipients that are equally covered, the one with the higher penalty is served first, even if that comes from a surplus on hand, and then the one listed first.
- Of two packs that are equally useful, the one with fewer units is served, even if it may be opened and the other may not. Next comes a sealed-only one, and then the one listed first.

### Exchanges
- An exchange takes the first pack type listed that helps and isn't waiting to be offered, and then only rule 10 settles a tie. A pack that goes back to the stock waits to be offered until that round of exchanges has ended.
- Trades for a pack in stock go through the pack types to give up, once a round and in the order listed, each for as long as anyone would gain by it. If giving up the current type doesn't help the recipient whose turn it is, it gives up the first listed that does.
- When packs go back as useless, a recipient may trade for the pack types that were just served for as long as it would be served before the best covered of those that gave a pack back, as that one stood after giving. Other exchanges wait until a serving leaves no useless pack.
- A pack that's swapped, passed on or replaced by a sealed-only one comes from the willing holder that has the most of that pack type, chosen again for each pack. A tie goes to the one that would be served first. But holders that would gain by the exchange come before all those, in the order in which they'd be served.

### Opening packs
- No pack is opened for a shortage whose penalty is 0.
- Packs are opened for each kind in the order listed. Each pack type in stock is judged by the units that nobody would get if it alone filled the whole shortage of that kind, as if there were enough of it. The type with the fewest is opened, then the one with the most of that kind in a pack, and then the one listed first. If it runs out, the choice is made again for what's still short.
- Where rule 8 keeps a pack closed after all, the pack types are tried in the order listed.

### Opening to fit
- Needless sealed packs go back in one pass: the recipients in the order listed, and for each the pack types in the order listed, as many of a type as qualify one after another.
- Portions are put in whole packs by pack type: the most units first, then sealed-only ones, and then in the order listed. For each type, the recipients in the order listed get as many as are in stock and fit wholly inside what remains of their portions. A pack that went back may be used, and one with no units is never sent.
- When packs are opened for the rest of the portions, a unit counts as wasted only if nobody lacks it. It needn't be in a portion.
