# mixedpacks
A Stet package that shares out packs with fixed assortments among recipients who need different mixes. You give it the pack types, their stock and each recipient's needs. It returns what to ship, which packs to open, what remains, and each recipient's shortage and surplus.

Add it to your project with `stet add PATH_TO_THIS_FOLDER local/mixedpacks`, and then:

```stet
import local/mixedpacks { PackType, Recipient, Request, share_out }

fn main() {
  plan = share_out(Request {
    kinds: ["pens", "notebooks"],
    packs: [
      PackType { name: "carton", contents: [10, 5], stock: 4, seal: :sealed_only },
      PackType { name: "bundle", contents: [2, 4], stock: 3, seal: :may_open },
    ],
    recipients: [
      Recipient("North", [21, 12], shortage_penalty: 3, surplus_penalty: 1, surplus_limit: 0),
      Recipient("South", [9, 9], shortage_penalty: 3, surplus_penalty: 1, surplus_limit: 3),
    ],
  })

  for each in plan.shipments {
    Console.print("{each.recipient}: packs {each.packs}, loose {each.loose}, surplus {each.surplus}")
  }

  Console.print("opened {plan.opened}, left {plan.packs_left} and loose {plan.loose_left}")
}
```
```text
North: packs [2, 0], loose [1, 2], surplus [0, 0]
South: packs [1, 1], loose [0, 0], surplus [3, 0]
opened [0, 1], left [1, 1] and loose [1, 2]
```
demo/main.stet is a longer program, which prints its plan as a table.

## What goes in and comes out
A list that goes *by kind* follows the order of `kinds`, and one that goes *by pack type* follows `packs`. Every number that you give is a `Count`, an Int that isn't negative. Make one from outside data with `Count.of(n)`.

| Type | Fields |
|-|-|
| `Request` | `kinds`, `packs` and `recipients`. Optionally `loose`, the units already in stock outside any pack, by kind |
| `PackType` | `name`, `contents` by kind, `stock`, and `seal`, which is `:sealed_only` or `:may_open` |
| `Recipient` | `name`, `needs` by kind, and `surplus_limit`, for all kinds together, or `none` for no limit. `Recipient(…)`, as above, gives every kind the same penalties |
| `Need` | `units`, and the `shortage_penalty` and `surplus_penalty` for each unit too few or too many |
| `Plan` | `shipments`, one for each recipient in order. `opened` and `packs_left` by pack type, and `loose_left` by kind |
| `Shipment` | `recipient` (its name), `packs` by pack type, and `penalty`. By kind: `loose`, `units` (packed and loose together), `shortage` and `surplus` |

`share_out` fails with a `Problem` if a list doesn't have one item for each kind, or if a total is over 10^18: the units in one pack, in stock or needed, or a recipient's penalty for getting nothing.

## How it decides
1. **Serving.** The recipient with the smallest share of its need gets the pack that lowers its penalty most, again and again, until no pack helps anyone.
2. **Exchanges.** Packs that have become useless go back. Recipients trade a pack with the stock, swap with each other, or pass one on and take another from the stock, whenever one gains and nobody loses. Steps 1 and 2 repeat until nothing changes.
3. **Loose units** fill the remaining shortages, worst covered first. Packs that may be opened are opened as they're needed.

The plan is a good one, and not always the best possible. NOTES.md has the tie-breaks.

Time grows with the number of whole packs sent, and with the square of the number of pack types. In bench/main.stet, sending 47,000 packs of 10 types to 2,000 recipients took 0.1 s. With 50 types and 20 kinds, 150,000 packs took 3 s, and 1.5 million took 14 s.

## What's proved
These hold for every plan that `share_out` returns:
- For every kind, the units shipped and the units remaining add up to the starting stock. For every pack type, so do the packs shipped, opened and left.
- No recipient's surplus is over its limit.
- No sealed-only pack is opened.
- Every pack in a shipment lowers that recipient's penalty: without any one of them, it would be higher.
- A shipment's units, shortage, surplus and penalty are those of the packs and loose units that it lists.

It's also proved that `share_out` fails exactly in the cases given above.

## What's only tested, or checked as it runs
The proofs don't say that a plan ships enough. These are tested, on examples and on generated requests:
- Whole packs are served in the order described, compared with a plain model.
- No stock that would help someone is left over, and no exchange of those three kinds is missed.
- Exchanges leave nobody worse off than the first serving did.
- Loose units make no surplus, and no pack is opened that could have stayed closed.
- A call ends, without a panic, even with numbers near the limit.

Who gets scarce loose units, and which pack is opened, are tested on examples alone. That no count goes below 0 or overflows is checked on every call.
