// What the CSV's fields are proved to show.
part of csv_report

// Each field shows what its heading says, and its numbers are the table's.
pub proof fn a_line_shows_its_cycle(cycle: Cycle, is_last: Bool, life: Life) {
  spec start = "{cycle.number},{milliamp_hours(cycle.charge_in)},{milliamp_hours(cycle.charge_out)}"
  spec fade = "{field(efficiency(cycle, is_last))},{field(life.retention(cycle, is_last))}"
  claim csv_row(cycle, is_last, life)
    == if cycle.losses.size > 0 {
      "{start},,,incomplete,{reasons(cycle, "; ")}"
    } else if is_last {
      "{start},,,open,"
    } else {
      "{start},{fade},complete,"
    }
}

pub proof fn a_field_shows_its_percentage(percentage: Percentage) {
  claim field(percentage) == percent(percentage) and field(none) == ""
}
