# mixedpacks
A Stet package that shares out packs with fixed assortments among recipients who need different mixes. You give it the pack types, their stock and each recipient's needs. It returns what to ship, which packs to open, what remains, and each recipient's shortage and surplus.

Add it to your project with `stet add PATH_TO_THIS_FOLDER local/mixedpacks`, and then:

```stet
import local/mixedpacks { PackType, Recipient, Request, share_out }

fn main() {
  plan = share_out(Request {
    kinds: ["pens", "notebooks"],
    packs: [
      PackType { name: "carton", contents: [10, 5], stock: 4, seal: :sealed_only },
      PackType { name: "bundle", contents: [2, 4], stock: 3, seal: :may_open },
    ],
    recipients: [
      Recipient("North", [21, 12], shortage_penalty: 3, surplus_penalty: 1, surplus_limit: 0),
      Recipient("South", [9, 9], shortage_penalty: 3, surplus_penalty: 1, surplus_limit: 3),
    ],
  })

  for each in plan.shipments {
    Console.print("{each.recipient}: packs {each.packs}, loose {each.loose}, surplus {each.surplus}")
  }

  Console.print("opened {plan.opened}, left {plan.packs_left} and loose {plan.loose_left}")
}
```
```text
North: packs [2, 0], loose [1, 2], surplus [0, 0]
South: packs [1, 1], loose [0, 0], surplus [3, 0]
opened [0, 1], left [1, 1] and loose [1, 2]
```
demo/main.stet is a longer program, which prints its plan as a table.

## What goes in and comes out
A list that goes *by kind* follows the order of `kinds`, and one that goes *by pack type* follows `packs`. Every number that you give is a `Count`, an Int that isn't negative. Make one from outside data with `Count.of(n)`.

| Type | Fields |
|-|-|
| `Request` | `kinds`, `packs` and `recipients`. Optionally `loose`, the units already in stock outside any pack, by kind |
| `PackType` | `name`, `contents` by kind, `stock`, and `seal`, which is `:sealed_only` or `:may_open` |
| `Recipient` | `name`, `needs` by kind, and `surplus_limit`, for all kinds together, or `none` for no limit. `Recipient(…)`, as above, gives every kind the same penalties |
| `Need` | `units`, and the `shortage_penalty` and `surplus_penalty` for each unit too few or too many |
| `Plan` | `shipments`, one for each recipient in order. `opened` and `packs_left` by pack type, and `loose_left` by kind |
| `Shipment` | `recipient` (its name), `packs` by pack type, and `penalty`. By kind: `loose`, `units` (packed and loose together), `shortage` and `surplus` |

`share_out` fails with a `Problem` if a list doesn't have one item for each kind, or if a total is over 10^18: the units in one pack, in stock or needed, or a recipient's penalty for getting nothing.

## How it decides
1. **Serving.** The worst-covered recipient gets the pack that lowers its penalty most, again and again, until no pack helps anyone. Coverage is the share of its need that it has, with each unit weighed by its shortage penalty for that kind.
2. **Exchanges.** Packs that have become useless go back. Recipients trade a pack with the stock, swap with each other, or pass one on and take another from the stock, whenever one gains and nobody loses. A pack that goes back to the stock is offered by step 1 before an exchange may take it. Last, a sealed-only pack from the stock replaces one that may be opened, if it's no larger and does as well. Steps 1 and 2 repeat until nothing changes.
3. **Loose units** fill the remaining shortages, each kind on its own. Each unit goes to the recipient with the smallest share of its need for that kind. Packs that may be opened are opened as they're needed, starting with the type that would waste least in filling a kind's whole shortage. That rule doesn't always waste least, since it looks at one kind and one pack type at a time.

The plan is a good one, and not always the best possible. NOTES.md has the tie-breaks.

Time grows with the number of whole packs sent, the number of kinds and the square of the number of pack types. In bench/main.stet, sending 47,000 packs of 10 types to 2,000 recipients took 0.1 s. With 50 types and 20 kinds, 150,000 packs took 3 s, and 1.5 million took 15 s. If thousands of recipients all want the packs that a large one frees, it also grows with the square of their number.

## What's proved
`share_out` fails exactly in the cases given above. For every other request it returns a plan: it never panics, overflows or loops forever. That doesn't say how long it takes, or that memory won't run out.

These hold for every plan:
- For every kind, the units shipped and the units remaining add up to the starting stock. For every pack type, so do the packs shipped, opened and left.
- No recipient's surplus is over its limit.
- No sealed-only pack is opened.
- Every pack in a shipment lowers that recipient's penalty: without any one of them, it would be higher. Nobody's penalty is higher than if it got nothing.
- No pack that stays in stock would fit a recipient's limit and lower its penalty.
- If a shortage costs a recipient anything, no unit of that kind is left loose, or in a pack that may be opened.
- No pack that may be opened is shipped whole, if a sealed-only one that stays in stock has no more units and would do as well in its place.
- A recipient only gets loose units of a kind that it pays to lack, and ends with no surplus of that kind.
- Nobody gets a loose unit out of turn. Without its last loose unit of a kind, a recipient's share of its need for that kind would be no larger than that of anyone who still pays to lack it. If the two would be equal, it has the higher shortage penalty, or the same one and is listed first.
- The loose units that are left over wouldn't fill any pack that was opened.
- A shipment's units, shortage, surplus and penalty are those of the packs and loose units that it lists.

None of those says that whole packs are shared evenly. One recipient can end with a surplus while another has nothing, as REVIEWS.md shows.

These are proved of the steps that lead to a plan:
- Each pack that step 1 serves goes to the worst covered, by that weighted measure, among those that a pack in stock could help. No other pack in stock that fits its limit would lower its penalty more. Step 2 may move that pack again.
- No round of exchanges raises anyone's penalty.
- In step 3, the function that chooses the pack type to open follows NOTES.md, with all of its tie-breaks.

## What's only tested
These are tested on examples and on generated requests:
- How step 1 breaks ties, compared with a plain model.
- That no helpful exchange of those three kinds is missed, and that the worst covered gets a scarce one first.
- That the unit that a kind is counted in doesn't change who gets the packs, tried with a kind that nobody stocks.
- That a pack that a trade frees is served to the worst covered before an exchange can take it.
- Which packs step 3 opens, compared with a plain model: the order of the kinds, that it acts on that choice, and how many packs are opened or stay closed after all.
- That a few large recipients among thousands of small ones, and thousands of huge needs for loose units, are planned within a test's time limit.

These are tested on examples alone: that a trade uses the stock before another recipient's pack, which `Problem` a refusal gives and its message, that the limit in the code and the claims is 10^18, and the `Recipient(…)` shorthand.

Nothing checks how close a plan comes to the best possible, and nothing else checks speed. No rule relies on a check at run time.
