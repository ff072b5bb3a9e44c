// Shares cartons of school shirts among three schools, and prints what to send.

import mixedpacks { PackType, Plan, Recipient, Request, share_out }
import unicode

fn shirts() -> Request {
  Request {
    kinds: ["small", "medium", "large"],
    packs: [
      PackType { name: "junior carton", contents: [6, 4, 2], stock: 8, seal: :sealed_only },
      PackType { name: "senior carton", contents: [1, 4, 7], stock: 6, seal: :sealed_only },
      PackType { name: "mixed bag", contents: [2, 2, 2], stock: 6, seal: :may_open },
    ],
    recipients: [
      Recipient("Hillside", [40, 25, 8], shortage_penalty: 5, surplus_penalty: 1, surplus_limit: 6),
      Recipient(
        "Riverside",
        [4, 22, 38],
        shortage_penalty: 5,
        surplus_penalty: 1,
        surplus_limit: 4,
      ),
      Recipient("Lakeside", [9, 3, 5], shortage_penalty: 5, surplus_penalty: 2, surplus_limit: 0),
    ],
  }
}

// Lists the counts that aren't 0, as in "2 small, 1 large".
fn listed(counts: [Int], names: [Text]) -> Text {
  var parts = List<Text>()
  for index, count in counts {
    if count > 0 { parts.push("{count} {names[index]}") }
  }

  if parts.is_empty() { "-" } else { parts.join(", ") }
}

fn print_plan(request: Request, plan: Plan) {
  kinds = request.kinds
  packs = request.packs.map(pack => pack.name)
  var rows: List<List<Text>> = [["", "Packs", "Loose", "Short", "Surplus"]]
  for shipment in plan.shipments {
    rows.push([
      shipment.recipient,
      listed(shipment.packs, packs),
      listed(shipment.loose, kinds),
      listed(shipment.shortage, kinds),
      listed(shipment.surplus, kinds),
    ])
  }

  rows.push(["Opened", listed(plan.opened, packs)])
  rows.push(["Left", listed(plan.packs_left, packs), listed(plan.loose_left, kinds)])
  Console.print(unicode.format_table(rows, []).trim_end())
}

fn main() {
  request = shirts()
  print_plan(request, share_out(request))
}
