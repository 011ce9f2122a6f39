// Checks a week of orders against the way that they're meant to be handled.
import howfar { Costs, Part, Procedure, optional, steps }

fn order_handling() -> Part {
  :sequence([
    :step("receive"),
    :parallel([
      steps(["invoice", "payment"]),
      :repeat(steps(["pack", "inspect"]), :step("unpack")),
    ]),
    optional(:step("gift_wrap")),
    :choice([:step("ship"), steps(["call", "collect"])]),
  ])
}

fn main() {
  // Leaving out a payment is much worse than any other slip.
  costs = Costs { skip: 2, extra: 1, skip_by_name: Map.of_pairs([("payment", 10)]) }
  procedure = Procedure.new(order_handling(), costs)
  orders: List<List<Text>> = [
    ["receive", "pack", "invoice", "inspect", "payment", "ship"],
    ["receive", "invoice", "pack", "inspect", "unpack", "pack", "inspect", "payment", "ship"],
    ["receive", "invoice", "payment", "pack", "ship"],
    ["receive", "pack", "invoice", "remind", "remind", "ship"],
    ["receive", "payment", "invoice", "pack", "ship"],
  ]

  Console.print("{procedure.align(orders[3])}")
  Console.print("\n{procedure.report(orders)}")
}
