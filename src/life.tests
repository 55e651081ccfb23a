import ./cycles { Loss }

// Cycles that are numbered from 1 and gave out these charges, and then an open one.
fn giving(charges: [Charge]) -> List<Cycle> {
  List.filled_by(charges.size, at => Cycle { number: u32(at + 1), charge_out: charges[at] })
    + [Cycle { number: u32(charges.size + 1), charge_out: 5000 }]
}

fn baseline_number(cycles: [Cycle]) -> u32? { life_of(cycles, none, 80).baseline?.number }

test "the baseline is the best of the first five, and the earliest on a tie" {
  expect baseline_number(giving([1, 2, 3, 4, 5, 6])) == 5
  expect baseline_number(giving([7, 9, 8, 9])) == 2
}

test "cycles that are incomplete or gave nothing aren't among the five" {
  var cycles = giving([0, 1, 900, 2, 0, 3, 4, 5, 6])
  cycles[2].losses.push(:time_gap)
  expect baseline_number(cycles) == 8
}

test "there may be no baseline" {
  expect baseline_number([]) is none
  expect baseline_number(giving([])) is none
  expect baseline_number(giving([0, 0])) is none
}

test "a percentage is rounded to thousandths, with halves up" {
  expect percentage(1, 200_000) == 1 and percentage(1, 200_001) == 0
  expect percentage(5, 200_000) == 3 and percentage(2, 3) == 66_667
  expect percentage(i128(Int.max_value()) * 1000, 1) == i128(Int.max_value()) * 100_000_000
}

fn end_of(cycles: [Cycle]) -> EndOfLife { life_of(cycles, none, 80).end }

test "life ends at the first of three low cycles, and a recovery doesn't undo it" {
  expect end_of(giving([100, 79, 0, 79])) == :ended(2, 1)
  expect end_of(giving([100, 79, 79, 80, 79, 79, 79, 100, 1, 1, 1])) == :ended(5, 4)
}

test "one or two low cycles at the end don't confirm it" {
  expect end_of(giving([100, 90, 79])) == :not_confirmed(3)
  expect end_of(giving([100, 79, 80, 79, 79])) == :not_confirmed(4)
  expect end_of(giving([100, 79, 79, 80])) == :not_reached(4)
}

test "cycles before the baseline aren't judged" {
  expect end_of(giving([10, 10, 10, 100])) == :not_reached(4)
  expect end_of(giving([0, 0, 0])) == :unknown
}

test "an incomplete cycle neither counts nor breaks a streak" {
  var cycles = giving([100, 50, each(0, 100), 50])
  cycles[2].losses.push(:corruption)
  expect end_of(cycles) == :not_confirmed(2)
  cycles.insert(4, Cycle { number: 9, charge_out: 50 })
  expect end_of(cycles) == :ended(2, 1)
}

test "a cycle is low even if its retention is printed as 80.000%" {
  expect end_of(giving([1_000_000_000, 799_999_999])) == :not_confirmed(2)
}

test "a chosen baseline is judged from its row on, whatever the numbers" {
  var cycles = giving([100, 100, 100, 100, 100, 50, 39, 40, 39])
  cycles[6].number = 1
  cycles[8].number = 2
  life = life_of(cycles, 6, 80)
  expect life.baseline == cycles[5] and life.end == :not_confirmed(2)
}

// Few values, so that ties, repeated numbers and retentions of exactly the threshold are common.
type SmallNumber = u32 where it <= 12
type SmallCharge = Int where 0 <= it <= 5
type Fifths = Int where 1 <= it <= 4

data Row {
  number: SmallNumber,
  charge_out: SmallCharge,
  luck: Fifths,  // The unluckiest rows are incomplete.
}

// The model works on the report's rows, as someone with a spreadsheet would.
test "matches a simple model" (rows: List<Row>, chosen: SmallNumber?, fifths: Fifths) {
  end_at = Threshold(fifths * 20)
  cycles = rows.map(row => {
    losses: List<Loss> = if row.luck == 1 { [:time_gap] } else { [] }
    Cycle { number: row.number, charge_out: row.charge_out, losses }
  })

  choice = chosen.map(number => u32(number))
  complete = range_of(rows.size - 1).filter(at => cycles[at].losses.is_empty())
  var candidates = complete.filter(at => rows[at].charge_out > 0)
  if chosen is some(number) {
    candidates = range_of(rows.size).filter(at => rows[at].number == number)
    if candidates.size != 1
        or not complete.has(candidates[0])
        or rows[candidates[0]].charge_out == 0 {
      expect life_of(cycles, choice, end_at) fails BadBaseline(_)
      return
    }
  }

  life = life_of(cycles, choice, end_at)
  ranked = candidates.first_items(5).sorted_by(at => (-rows[at].charge_out, at))
  baseline = ranked.first() else {
    expect life.baseline is none and life.end == :unknown
    return
  }

  // A letter for the baseline and each judged cycle: L if it's low.
  shown = complete.filter(at => at >= baseline)
  letters = shown
    .map(at => if rows[at].charge_out * 100 / rows[baseline].charge_out < end_at {
      "L"
    } else {
      "."
    })
    .join("")
  numbers = shown.map(at => u32(rows[at].number))
  expected: EndOfLife = if letters.find_bytes("LLL") is some(at) {
    :ended(numbers[at], numbers[at - 1])
  } else if letters.ends_with("LL") {
    :not_confirmed(numbers[numbers.size - 2])
  } else if letters.ends_with("L") {
    :not_confirmed(numbers[numbers.size - 1])
  } else {
    :not_reached(numbers[numbers.size - 1])
  }

  expect life.baseline == cycles[baseline] and life.end == expected
}

fn range_of(size: Int) -> List<Int> { List.filled_by(max(size, 0), at => at) }
