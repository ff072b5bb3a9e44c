# mixedpacks
Clothing, school supplies and aid kits come in cartons with fixed mixtures that match nobody's needs exactly. This Stet package decides who gets which. You give it the pack types, their stock and each recipient's needs. It returns what to ship, which packs to open, what remains, and each recipient's shortage and surplus.

Each recipient says what a unit too few and a unit too many would cost it. The total of those costs is its *penalty*, which the package tries to lower. A recipient can also limit the surplus that it accepts.

## A first plan
Add the package to your project with `stet add PATH_TO_THIS_FOLDER local/mixedpacks`. Then save this program as src/main.stet, and run it with `stet run src/main.stet`.

```stet
import local/mixedpacks { PackType, Recipient, Request, share_out }

fn main() {
  plan = share_out(Request {
    kinds: ["pens", "notebooks"],
    packs: [
      PackType { name: "carton", contents: [10, 5], stock: 4, seal: :sealed_only },
      PackType { name: "bundle", contents: [2, 4], stock: 3, seal: :may_open },
    ],
    recipients: [
      Recipient("North", [21, 12], shortage_penalty: 3, surplus_penalty: 1, surplus_limit: 0),
      Recipient("South", [9, 9], shortage_penalty: 3, surplus_penalty: 1, surplus_limit: 3),
    ],
  })

  for each in plan.shipments {
    Console.print("{each.recipient}: packs {each.packs}, loose {each.loose}, surplus {each.surplus}")
  }

  Console.print("opened {plan.opened}, left {plan.packs_left} and loose {plan.loose_left}")
}
```
```text
North: packs [2, 0], loose [1, 2], surplus [0, 0]
South: packs [1, 1], loose [0, 0], surplus [3, 0]
opened [0, 1], left [1, 1] and loose [1, 2]
```
North gets two cartons, and a bundle is opened for the pen and the two notebooks that it still lacks. South gets a carton and a bundle, which is three pens too many.

The demo is a longer program, which prints its plan as a table. To see it, run `stet run demo/main.stet` in this folder.

## What goes in and comes out
A list that goes *by kind* follows the order of `kinds`, and one that goes *by pack type* follows `packs`. Every number that you give is a `Count`, an Int that isn't negative. Make one from outside data with `Count.of(n)`.

| Type | Fields |
|-|-|
| `Request` | `kinds`, `packs` and `recipients`. Optionally `loose`, the units already in stock outside any pack, by kind |
| `PackType` | `name`, `contents` by kind, `stock`, and `seal`, which is `:sealed_only` or `:may_open` |
| `Recipient` | `name`, `needs` by kind, and `surplus_limit`, for all kinds together, or `none` for no limit. `Recipient(…)`, as above, gives every kind the same penalties |
| `Need` | `units`, and the `shortage_penalty` and `surplus_penalty` for each unit too few or too many. Optionally `on_hand`, the units that the recipient already has |
| `Opening` | The optional second argument of `share_out`: `:last_resort`, which is the default, or `:to_fit` |
| `Plan` | `shipments`, one for each recipient in order. `opened` and `packs_left` by pack type, and `loose_left` by kind |
| `Shipment` | `recipient` (its name), `packs` by pack type, and `penalty`. By kind: `loose`, `units` (all that's sent, packed or loose), `shortage` and `surplus` |

`share_out` fails with a `Problem` if a list doesn't have one item for each kind, or if a total is over 10^18: the units in one pack, in stock or needed, or a recipient's penalty for lacking its whole need. Units on hand aren't counted in those totals.

## A second delivery
Give each need in full, and say how much of it is `on_hand`. `Recipient(…)` leaves that at 0.

```stet
import local/mixedpacks { Need, PackType, Recipient, Request, share_out }

fn shop(name: Str, need: Need) -> Recipient {
  Recipient { name, needs: [need], surplus_limit: none }
}

fn main() {
  plan = share_out(Request {
    kinds: ["shirts"],
    packs: [PackType { name: "carton", contents: [10], stock: 2, seal: :sealed_only }],
    recipients: [
      shop("North", Need { units: 100, on_hand: 70, shortage_penalty: 2, surplus_penalty: 1 }),
      shop("South", Need { units: 20, on_hand: 2, shortage_penalty: 2, surplus_penalty: 1 }),
    ],
  })

  for each in plan.shipments {
    Console.print(
      "{each.recipient}: sent {each.units}, shortage {each.shortage}, surplus {each.surplus}"
    )
  }
}
```
```text
North: sent [0], shortage [30], surplus [0]
South: sent [20], shortage [0], surplus [2]
```

North lacks more shirts, but it has 70% of its need. South has 10%, and only 60% after one carton, so it gets both. Had you subtracted what they have, they'd look equally bare, and get one each.

Units on hand count in a recipient's shortage, surplus, penalty, coverage and share of each need, whether or not the request opens to fit. They aren't stock, so they're never shipped, passed on or counted in what's left. If a recipient has more of a kind than it needs:
- That surplus counts toward its limit. If it's over the limit already, its shipment reports the whole surplus, and it gets only goods that add none.
- A shipment's penalty or surplus could be too large for an Int, as with two spare units at a surplus penalty of `Int.max_value()`. There's then no true plan to return, so `share_out` fails with `:penalty_too_large`. That's the only way that units on hand get a request refused.

## How it decides
A recipient's *share* of a kind is the fraction of its whole need for that kind that it has, on hand or sent. Its *coverage* is the same for all kinds together, with each unit weighed by its shortage penalty, and any surplus left out.

By default, a pack is opened only as a last resort. Steps 1 and 2 repeat until nothing changes, and then step 3 is done once.
1. **Serving.** The worst-covered recipient gets the pack that lowers its penalty most, again and again, until no pack helps anyone.
2. **Exchanges** improve on that, and never raise anyone's penalty.
   - A pack that later ones have made useless goes back to the stock. Before its holder is served again, those who are worse covered may trade for the pack types that were just served.
   - A recipient may *trade* a pack for one in stock. If the pack that it wants has run out, it may *swap* with a recipient that holds one, or that holder may *pass it on* and take a different pack from the stock. Each exchange goes to the worst covered of those that would gain by it.
   - A pack that comes back to the stock is offered by step 1 before an exchange may take it.
   - Last, a sealed-only pack from the stock replaces one that may be opened, if it's no larger and does as well.
3. **Loose units** fill the remaining shortages that cost anything, each kind on its own. Each unit goes to the recipient with the smallest share of that kind. Packs that may be opened are opened as they're needed, starting with the type that would waste least in filling a kind's whole shortage.

Since loose units come last, a pack that may be opened can go out whole with a surplus, and none is held back for opening. NOTES.md says how ties are settled, and in what order the exchanges are tried.

## Opening to fit
`share_out(request, opening: :to_fit)` shares the units in the packs that may be opened as if they were loose. The plan's form and the refusals are the same. Here's one request, planned both ways:

```stet
import local/mixedpacks { Opening, PackType, Recipient, Request, share_out }

fn main() {
  request = Request {
    kinds: ["pencils"],
    packs: [PackType { name: "box", contents: [100], stock: 1, seal: :may_open }],
    recipients: List.filled(3, Recipient("school", [34], shortage_penalty: 2, surplus_penalty: 1)),
  }

  for opening in Opening.all {
    plan = share_out(request, opening)
    pencils = plan.shipments.map(each => each.units[0])
    Console.print("{opening.name}: pencils {pencils}, opened {plan.opened}")
  }
}
```
```text
last_resort: pencils [100, 0, 0], opened [0]
to_fit: pencils [34, 33, 33], opened [1]
```

**How to choose.** Keep the default to save labor. Open to fit if you have hands to spare, and don't want units to go out as surplus while others lack them. It usually opens more packs. In a chain of 200 shops with too little stock it opened 270, where the default opened none and sent 421 units as surplus. It doesn't always lower the total of the penalties, so if in doubt, plan both ways and compare.

The *pool* is all the units that are loose, or in packs that may be opened. A recipient *goes short* if it lacks a kind whose shortage penalty is above 0. Each of these steps is done once:
1. **Sealed packs** are placed by serving and exchanges, as if there were no pool.
2. **Portions.** The pool is divided as loose units are, counting the sealed packs and the units on hand. What a recipient is given is its *portion*, and the rest is *spare*.
3. **Needless surplus goes back.** A sealed pack goes back to the stock if spare units can replace all that its recipient would then go short of, and that lowers its penalty. **This step does nothing while anyone goes short of anything,** even of a kind that isn't in the pack, or that nobody stocks.
4. **Portions travel in whole packs** where those fit, the largest first. This changes nobody's units.
5. **The rest goes loose,** and packs are opened for it by the same rules as above.

## Limits
The plan is a good one, and not always the best possible.
- **One recipient can be sent a surplus while another gets nothing,** as with the box of pencils above. When opening to fit, only a sealed-only pack can bring a surplus.
- **Exchanges are one pack for one,** so a recipient can lack a kind while an exact fit stays in stock. Say that it needs `[50, 50]` and accepts no surplus, and there are plenty of `[5, 0]` and `[1, 1]` packs. It gets ten of the first and nothing else, though fifty of the second would be perfect.
- **Not everyone is promised a delivery.** A recipient can get nothing while sealed-only packs stay in stock, if its units on hand have used up its limit and each pack would add a surplus.
- **Identical recipients don't always end level.** One may get the last pack, or be left with too little room under its limit for an exchange that the other can make again and again, so the gap can be many packs.
- **The packs that are opened don't always waste least,** since the choice looks at one kind and one pack type at a time.

Time grows with the number of whole packs sent, the number of kinds and the square of the number of pack types. So keep the pack types few:
- **List like cartons as one pack type.** Listing 2,000 one by one, for 20 recipients, took 6 s and half a gigabyte.
- **Plan unrelated products apart.** For 300 shops, 50 styles with their own kinds and packs took 19 s in one request, and 0.1 s in a request each.

Recipients whose packs don't change add their own time, and don't multiply the others'. Two depots among 10,000 shops took 0.2 s. When opening to fit, time doesn't grow with the number of packs that may be opened, so 10^16 of them take well under a second. Sealed packs are still placed one at a time.

## The benchmark
The benchmark makes up one large request, and times it with both ways of opening. Build and run it in this folder:

```sh
stet build bench/main.stet -o tmp/bench
tmp/bench 2000 10 6 100 90
```

That asks for 2,000 recipients, 10 pack types and 6 kinds, with needs of up to 100 units of each kind, and stock for 90% of what's needed. These are its times with the default way of opening:

| Arguments | Packs sent | Time |
|-|-|-|
| `2000 10 6 100 90` | 47,000 | 0.1 s |
| `2000 50 20 100 90` | 150,000 | 4 s |
| `2000 50 20 1000 90` | 1.5 million | 16 s |

## What's proved
`share_out` fails if a list has the wrong size or a total is over 10^18. Otherwise it can fail only if a recipient has more of a kind on hand than it needs, and one of two figures is too large for an Int: its penalty if it got nothing, or its surplus of a kind if it got the whole stock. For every other request it returns a plan. It never panics, overflows or loops forever. That doesn't say how long it takes, or that memory won't run out.

Below, every shortage, surplus, penalty, coverage and share counts the units on hand. These hold for every plan, whether or not it opens to fit:
- For every kind, the units shipped and the units remaining add up to the starting stock, which doesn't include units on hand. For every pack type, so do the packs shipped, opened and left.
- No recipient's surplus is over its limit, unless its units on hand alone put it over. Then nothing that it's sent adds to its surplus.
- No sealed-only pack is opened.
- Every pack in a shipment lowers that recipient's penalty: without any one of them, it would be higher. Nobody's penalty is higher than if it got nothing.
- No pack that stays in stock would fit a recipient's limit and lower its penalty.
- If a shortage costs a recipient anything, no unit of that kind is left loose, or in a pack that may be opened.
- No pack that may be opened is shipped whole, if a sealed-only one that stays in stock has no more units and would do as well in its place.
- A recipient only gets loose units of a kind that it pays to lack, and ends with no surplus of that kind.
- Nobody gets a loose unit out of turn. Without its last loose unit of a kind, a recipient's share of its need for that kind would be no larger than that of anyone who still pays to lack it. If the two would be equal, it has the higher shortage penalty, or the same one and is listed first.
- The loose units that are left over wouldn't fill any pack that was opened.
- A shipment's units are those of the packs and loose units that it lists. Its shortage, surplus and penalty are those of these units and the ones on hand.

When opening to fit, these hold too:
- Nobody gets a unit from the pool, loose or in a whole pack, and ends with a surplus of that kind.
- Nobody gets a unit from the pool out of turn, in the sense above, even in a whole pack.

These are proved of single steps. That a plan comes from those steps, in the order given above, is only tested.
- Each pack that's served goes to the worst covered of the recipients that a pack in stock could help. No other pack in stock that fits its limit would lower its penalty more. A later step may move that pack again. When opening to fit, only sealed-only packs are served.
- Each pack that's traded from the stock goes to the worst covered of those that would then gain by trading any pack for it. That leaves out the packs that a holder takes in passing one on, and the sealed-only ones that replace packs that may be opened.
- The recipient that's chosen to get a pack by a swap, or by having it passed on, would gain by that exchange. Nobody who is worse covered would also gain by it and could find a holder to make it with.
- The holder that's chosen to give up that pack would be no worse off. If some holders would gain, it's the worst covered of those. Otherwise, no other willing holder has more packs of that type. That the pack then moves between the two who were chosen is only tested.
- Nobody's penalty is higher after the exchanges than before them.
- The pack type that's chosen for opening is the one that would waste least if it alone filled that kind's shortage, with the tie-breaks in NOTES.md.
- When opening to fit, step 3 gives no pack back while anyone goes short. Each that it gives back lowers its recipient's penalty, and leaves nobody going short. Steps 4 and 5 give everyone exactly the units that steps 1 to 3 decided.

The proofs take Stet's standard library, such as its sort, to work as documented.

## What's only tested
These are tested on examples and on generated requests. A *plain model* is a slow, simple version of a step, and each is tried both with and without units on hand.
- Serving breaks ties as a plain model does.
- By default, no helpful trade, swap or passing on is missed. Opening to fit can miss one, since no exchanges follow its step 3.
- By default, every whole pack ends where a plain model puts it. That covers the order of the exchanges and their ties, who may trade when packs have gone back, and which holder has a pack replaced by a sealed-only one.
- Identical holders give up as many packs as each other, but for one, in requests where either pack type suits them.
- The unit that a kind is counted in doesn't change who gets the packs. This is tried with a kind that nobody stocks.
- A pack that a trade frees is served to the worst covered before an exchange can take it.
- The packs that are opened are those that a plain model opens. That covers the order of the kinds, opening the type that was chosen, and how many packs are opened or stay closed after all.
- When opening to fit, step 1 places what the default would with no pool, and the rest of the plan matches a plain model. That covers which packs go back, and which whole packs carry each portion.
- When opening to fit, each recipient gets the same units as if every pack that may be opened had been given as loose units.
- Large requests are planned within a test's time limit. They have a few large recipients among thousands of small ones that may want the same packs, thousands of huge needs for loose units, or huge stocks that are opened to fit.

These are tested on examples alone:
- Two identical recipients end nearly level when one has to trade for what the other is served.
- A trade uses the stock before another recipient's pack.
- A refusal gives the right `Problem` and message.
- Units on hand get a request refused only if a figure in its actual plan wouldn't fit in an Int.
- The largest total that the code and the claims allow is 10^18.
- `Recipient(…)` gives every kind the same penalties.

Nothing checks how close a plan comes to the best possible, and nothing else checks speed. One rule is checked on every call: the plan's penalties and surpluses have to fit in an Int. If they don't, the request is refused.

## Changing the package
Start at `share_out` in mixedpacks.stet, which names each promise and calls each step. The code that runs is in src/. Nothing in src/proving/ is compiled: its promises.stet spells out the promises, and its other files hold the terms and lemmas that proofs use. In tests/, the files whose names end in `model` are the plain models, samples.tests makes requests, and outcomes.tests reads plans.

A change has to keep the rules in NOTES.md, and pass `stet prove --thorough` and then `stet test --thorough --scripts`.
