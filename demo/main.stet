// Advises a batik shop on a made-up day, and shows what would have happened without pacing.

import pacing { Advice, Day, Merchant, Plan, Report, Strategy }
import ./sample_day

fn main() {
  day = Day.new(sample_day.auctions(5000))
  shop = Merchant { budget: 400_000, profit_per_item: 45_000 }
  Console.print(
    "A shop has {rupiah(shop.budget)}, and makes {rupiah(shop.profit_per_item)} an item."
  )

  // This bids what each auction is worth, for as long as the money lasts.
  worth = shop.profit_per_item
  unpaced = Strategy { plan: Plan.even(), opening_bid: worth, highest_bid: worth, step: 0 }
  Console.print("\nWithout pacing:")
  print_report(pacing.replay(day, shop, unpaced))

  Console.print("\nWith pacing:")
  print_advice(pacing.advise(day, shop))

  thin_margin = Merchant { ..shop, profit_per_item: 2000 }
  Console.print("\nIf it only made {rupiah(thin_margin.profit_per_item)} an item:")
  print_advice(pacing.advise(day, thin_margin))
}

fn print_advice(advice: Advice) {
  match advice {
    :run_ads(best) => {
      settings = best.strategy
      Console.print(
        "Open at {rupiah(settings.opening_bid)} a sale, and never pass {rupiah(settings.highest_bid)}."
      )
      Console.print(
        "Every five minutes, move the bid by {rupiah(settings.step)} to follow this plan."
      )
      print_report(best)
    }
    :leave_ads_off(best) => {
      Console.print("Leave the ads off. {best.total.too_expensive} auctions were too expensive.")
    }
  }
}

fn print_report(report: Report) {
  print_row(["hour", "planned", "spent", "won", "too dear", "no budget", "held back"])
  for hour, tally in report.hours {
    numbers = [
      report.planned[hour],
      tally.spent,
      tally.won,
      tally.too_expensive,
      tally.out_of_budget,
      tally.held_back,
    ]

    print_row(["{hour.zero_pad(2)}:00"] + numbers.map(number => number.with_commas()))
  }

  sales = report.total.expected_sales.text().without_trailing_zeros()
  profit = rupiah(Int(report.expected_profit))
  Console.print(
    "It spends {rupiah(report.total.spent)}, and expects {sales} sales and {profit} of profit."
  )
}

fn print_row(cells: [Text]) {
  Console.print(cells.map(cell => cell.pad_start(10)).join(" "))
}

fn rupiah(amount: Int) -> Text { "Rp {amount.with_commas()}" }
