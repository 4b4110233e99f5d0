import ./numbers { Thousands }
import ./rows { Flag, Offer, Row }

fn want_in(text: Str, is_comma: Bool) -> Amount? {
  separators = if is_comma {
    Separators { thousands: :point, decimal: :comma }
  } else {
    Separators {}
  }

  try read_want(text, separators)
}

test want_in {
  "1,500", false     => 1500
  " 1500.25 ", false => 1500.25
  "0.000001", false  => 0.000001
  "1.500", true      => 1500
  "1,50", true       => 1.5
  "0", false         => none
  "-5", false        => none
  "1,50", false      => none
  "ten", false       => none
  " ", false         => none
}

fn offered(lot: Int, grade: Int, weight: Int, price: Int) -> Row {
  offer = Offer { grade: "{grade}", weight: Amount.units(weight), price: Amount.units(price) }
  Row { lot: "{lot}", reading: :offer(offer), text: "" }
}

test "the largest wants, weights and prices add up exactly" {
  most = Int.max_value()
  var book = Ledger(), wants: Wants = Map()
  for lot in 0..12 {
    book.record(offered(lot, lot / 2, most - 1, most))
    wants["{lot / 2}"] = Amount.units(most)
  }

  sums = Plan(book, wants).totals(:all)
  expect sums.lots == 12 and sums.cost == Integer.from_int(most).pow(2).mul_int(6)
}

type Few = Int where 0 <= it < 6
type Grade = Int where 0 <= it < 3
type Value = Int where -1 <= it <= 4
type Wanted = Int where 1 <= it <= 12
type Step = offer(lot: Few, grade: Grade, weight: Value, price: Value) | clip(Few) | toggle(Few)

// The model buys one unit at a time. Grade 2 isn't wanted.
test "the plan is that of a buyer who always takes the cheapest unit that's left" (
  steps: List<Step>,
  wanted: [Wanted; 2],
) {
  wants: Wants = Map.of([0, 1], grade => ("{grade}", Want(Amount.units(wanted[grade]))))
  var book = Ledger(), seen = List<Int>(), excluded = [false; 6]
  var latest = List<(Int, Int, Int)?>.filled(6, none)
  for step in steps {
    match step {
      :offer(lot, grade, weight, price) => {
        book.record(offered(lot, grade, weight, price))
        seen.push_unique(lot)
        latest[lot] = (grade, weight, price)
      }
      :clip(lot) => {
        flag = Flag { field: :price, fault: :clipped }
        book.record(Row { lot: "{lot}", reading: :flagged(flag), text: "" })
        seen.push_unique(lot)
        latest[lot] = none
      }
      :toggle(lot) => if seen.has(lot) {
        excluded[lot] = not excluded[lot]
        book.set_excluded("{lot}", excluded[lot])
      }
    }

    plan = Plan(book, wants)
    var all_weight = 0, all_cost = 0
    for grade, want in wanted {
      var units = List<(Int, Int)>()
      for at, lot in seen {
        if latest[lot] is some((own, weight, price)) and own == grade and not excluded[lot] {
          if price > 0 { units.grow_by(max(weight, 0), (price, at)) }
        }
      }

      bought = copy units.sorted().first_items(want)
      purchase = plan.purchases["{grade}"]
      expect bought == purchase.portions.flat_map(portion => {
        List.filled(portion.weight.units, (portion.price.units, portion.position))
      })

      expect purchase.short.units == want - bought.size
      expect plan.totals(:grade("{grade}")).lots == Set.of(bought).size
      all_weight += bought.size
      all_cost += bought.sum(unit => unit.0)
    }

    sums = plan.totals(:all)
    expect sums.weight.to_int() == all_weight and sums.cost.to_int() == all_cost
  }
}
