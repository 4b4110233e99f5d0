import big { Integer }
import ./numbers { Amount }
import ./rows { Flag }

fn offered(lot: Str, grade: Str, weight: Amount, price: Amount) -> Row {
  Row { lot, reading: :offer(Offer { grade, weight, price }), text: "" }
}

fn clipped(lot: Str) -> Row {
  Row { lot, reading: :flagged(Flag { field: :price, fault: :clipped }), text: "" }
}

test "the average is weighted by weight" {
  var ledger = Ledger()
  expect ledger.totals(:all).average_price() is none

  ledger.record(offered("1", "21/25", 100, 4))
  ledger.record(offered("2", "21/25", 200, 5))
  expect ledger.totals(:grade("21/25")).average_price() == Integer.from_int(4_6667)
}

// In ten-thousandths.
fn average_of(weight: Amount, price: Amount) -> Int? {
  var ledger = Ledger()
  ledger.record(offered("1", "U15", weight, price))
  (try ledger.totals(:all).average_price()).to_int()
}

test average_of {
  2, 4.00005   => 4_0001
  2, 4.00015   => 4_0002
  2, 4.000049  => 4_0000
  2, -4.00005  => -4_0001
  -2, 4.00005  => 4_0001
  -2, -4.00005 => -4_0001
  0, 4.25      => none
}

test "a changed lot keeps its earlier row, however often it's seen again" {
  var ledger = Ledger()
  for _ in 0..2 { ledger.record(offered("1", "21/25", 100, 4)) }
  expect ledger.lots["1"].earlier is none

  for _ in 0..2 { ledger.record(offered("1", "26/30", 100, 3)) }
  expect ledger.lots["1"].earlier == offered("1", "21/25", 100, 4)
  expect ledger.grades() == ["26/30"]
}

test "a lot that was only flagged for a while hasn't changed" {
  var ledger = Ledger()
  for row in [offered("1", "U15", 100, 4), clipped("1"), offered("1", "U15", 100, 4)] {
    ledger.record(row)
  }

  expect ledger.lots["1"].earlier is none
}

test "the largest amounts add up exactly" {
  var ledger = Ledger()
  for lot in 0..10 {
    ledger.record(offered("{lot}", "U15", 9_000_000_000_000, 9_000_000_000_000))
  }

  expect ledger.totals(:all).cost.decimal() == "81" + "0".repeat(37)
}

type Few = Int where 0 <= it < 3

type Step =
  | offer(lot: Few, grade: Few, weight: i16, price: i16)
  | clip(Few)
  | exclude(Few, Bool)
  | recount(kept: List<Few>)

test "the totals are those of each lot's last row" (steps: List<Step>) {
  var ledger = Ledger()
  var latest: List<(Int, Int, Int)?> = [none, none, none], excluded = [false; 3]
  for step in steps {
    match step {
      :offer(lot, grade, weight, price) => {
        ledger.record(offered("{lot}", "{grade}", Amount.units(weight), Amount.units(price)))
        latest[lot] = (grade, Int(weight), Int(price))
      }
      :clip(lot) => {
        ledger.record(clipped("{lot}"))
        latest[lot] = none
      }
      :exclude(lot, is_excluded) => if ledger.lots.has("{lot}") {
        ledger.set_excluded("{lot}", is_excluded)
        excluded[lot] = is_excluded
      }
      :recount(kept) => {
        ledger.recount(Set.of(kept.map(lot => "{lot}")))
        for lot in 0..3 {
          if not kept.has(lot) { latest[lot] = none }
        }
      }
    }
  }

  for wanted in -1..3 {
    var count = 0, weights = 0, cost = 0
    for lot, offer in latest {
      if offer is some((grade, weight, price))
          and not excluded[lot]
          and (wanted == -1 or grade == wanted) {
        count += 1
        weights += weight
        cost += weight * price
      }
    }

    found = ledger.totals(if wanted == -1 { :all } else { :grade("{wanted}") })
    expect found.lots == count and found.weight.to_int() == weights and found.cost.to_int() == cost
  }
}

fn Ledger.order(self, grade: Str) -> Text {
  @cheapest_first(grade).map(portion => Text(@lots.key_at(portion.position))).join(" ")
}

test "a grade's lots are kept cheapest first, through changes, flags and exclusions" {
  var ledger = Ledger()
  for lot, (weight, price) in [(1, 5), (9, 4), (1, 4), (0, 1), (-1, 1), (1, 0), (1, -1)] {
    ledger.record(offered("{lot}", "U15", Amount.units(weight), Amount.units(price)))
  }

  expect ledger.order("U15") == "1 2 0" and ledger.order("16/20") == ""

  ledger.record(clipped("1"))
  ledger.set_excluded("2", true)
  ledger.record(offered("0", "16/20", 1, 5))
  expect ledger.order("U15") == "" and ledger.order("16/20") == "0"

  ledger.set_excluded("2", false)
  ledger.record(offered("1", "U15", 1, Amount.units(4)), serial: 9)
  expect ledger.order("U15") == "1 2"
}

test "a lot that's recorded after it was dropped is new, and last among equal prices" {
  var ledger = Ledger()
  for lot in ["1", "2", "3"] { ledger.record(offered(lot, "U15", 100, 5)) }
  for lot in ["1", "2", "3"] { ledger.record(offered(lot, "U15", 100, 4)) }

  was_excluded = each(false, true)
  ledger.set_excluded("1", was_excluded)
  ledger.recount(Set.of(["3", "2", "9"].map(lot => Text(lot))))
  if was_excluded { ledger.set_excluded("1", false) }
  expect ledger.order("U15") == "2 3" and ledger.seen("1") is none

  ledger.record(offered("1", "U15", 200, 4), serial: 1)
  expect ledger.order("U15") == "2 3 1"
  expect ledger.lots["1"].earlier is none and ledger.lots["2"].earlier is not none
}
