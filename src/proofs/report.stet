// What the report's words and columns are proved to show.
part of report

// Each column shows what its heading says. As a claim of cycle_row, this would swamp the proof of
// write_report.
pub proof fn a_row_shows_its_cycle(cycle: Cycle, is_last: Bool, life: Life) {
  claim cycle_row(cycle, is_last, none)
    == "{cycle.number}".pad_start(5)
      + "  {milliamp_hours(cycle.charge_in).pad_start(14)}"
      + "  {milliamp_hours(cycle.charge_out).pad_start(14)}"
      + "  {status(cycle, is_last)}"

  // The life report's row is the same, with two more columns before the status.
  claim cycle_row(cycle, is_last, life)
    == "{cycle.number}".pad_start(5)
      + "  {milliamp_hours(cycle.charge_in).pad_start(14)}"
      + "  {milliamp_hours(cycle.charge_out).pad_start(14)}"
      + "  {percent_cell(efficiency(cycle, is_last)).pad_start(10)}"
      + "  {percent_cell(life.retention(cycle, is_last)).pad_start(10)}"
      + "  {status(cycle, is_last)}"
}

pub proof fn a_cell_shows_its_percentage(percentage: Percentage) {
  claim percent_cell(percentage) == percent(percentage) + "%" and percent_cell(none) == "-"
}

pub proof fn an_unfinished_cycle_shows_no_percentage(cycle: Cycle, is_last: Bool, life: Life) {
  require cycle.losses.size > 0 or is_last
  claim fade_of(cycle, is_last, life) == "         -           -  "
}

pub proof fn both_reports_have_the_summary(inspection: Inspection, life: Life) {
  claim ending(inspection, none) == summary(inspection)
  claim ending(inspection, life) == "{summary(inspection)}\n{baseline_line(life)}\n{end_line(life)}"
}

pub proof fn damage_is_called_by_its_name(finding: Finding) {
  claim describe(finding).starts_with("CORRUPTION") == (finding is :corruption(_))
  claim describe(finding).starts_with("torn tail") == (finding is :torn_tail(_))
}

pub proof fn the_summary_gives_the_verdict(inspection: Inspection) {
  claim match inspection.verdict() {
    :clean => summary(inspection).ends_with("No damage or resets found.")
    :interrupted => summary(inspection).ends_with("interrupted, but no corruption was found.")
    :corrupt => summary(inspection).ends_with("is corrupt.")
      or summary(inspection).ends_with("is corrupt, or isn't a journal.")
  }
}
