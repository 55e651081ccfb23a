// Cycles that are numbered from 1 and gave out these charges, and then an open one.
fn giving(charges: [Charge]) -> List<Cycle> {
  List.filled_by(charges.size, at => Cycle { number: u32(at + 1), charge_out: charges[at] })
    + [Cycle { number: u32(charges.size + 1), charge_out: 5000 }]
}

fn baseline_number(cycles: [Cycle]) -> u32? { life_of(cycles).baseline?.number }

test "the baseline is the best of the first five, and the earliest on a tie" {
  expect baseline_number(giving([1, 2, 3, 4, 5, 6])) == 5
  expect baseline_number(giving([7, 9, 8, 9])) == 2
}

test "cycles that are incomplete or gave nothing aren't among the five" {
  var cycles = giving([0, 1, 900, 2, 0, 3, 4, 5, 6])
  cycles[2].losses.push(:time_gap)
  expect baseline_number(cycles) == 8
}

test "there may be no baseline" {
  expect baseline_number([]) is none
  expect baseline_number(giving([])) is none
  expect baseline_number(giving([0, 0])) is none
}

test "a percentage is rounded to thousandths, with halves up" {
  expect percentage(1, 200_000) == 1 and percentage(1, 200_001) == 0
  expect percentage(5, 200_000) == 3 and percentage(2, 3) == 66_667
  expect percentage(i128(Int.max_value()) * 1000, 1) == i128(Int.max_value()) * 100_000_000
}
