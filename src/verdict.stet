// Puts the findings of the checker and the marathon into words.
import ./audit { Problem }
import ./checker { Flaw, Report }
import ./tally { Count, Tally }
import ./wording { blackout_moment, cell_name }

pub fn passed(order_count: Size, report: Report) -> List<Text> {
  orders = order_count.with_noun("order")
  writes = report.write_count.with_noun("write")
  trials = report.trial_counts.sum().text().with_commas()
  var lines: List<Text> = ["The adventure has {orders} and makes {writes}.", ""]
  for index, count in report.trial_counts {
    lines.push(row(count, "trials with {(index + 1).with_noun("blackout")}"))
  }

  conclusion = "All {trials} trials kept every committed spell, and no trace of any other."
  lines.append([""] + tally_rows(report.tally) + ["", conclusion])
  if report.sequel_count > 0 {
    more = report.sequel_count.text().with_commas()
    lines.push("So did {more} more, in which he played on after recovering and blacked out again.")
  }

  lines
}

pub fn recovered(tally: Tally, elapsed: Duration, is_right: Bool) -> List<Text> {
  outcome = if is_right { "just what his committed spells made it" } else { "WRONG" }
  tally_rows(tally) + ["", "He recovered in {elapsed.ms()} ms, and the dungeon is {outcome}."]
}

fn tally_rows(tally: Tally) -> List<Text> {
  [
    row(tally.torn, "torn records found"),
    row(tally.redone, "changes redone"),
    row(tally.already_done, "changes that their pages already had"),
    row(tally.undone, "changes undone"),
    row(tally.already_undone, "undos resumed from a compensation record"),
  ]
}

fn row(count: Count, label: Str) -> Text { "{count.text().with_commas().pad_start(12)}  {label}" }

pub fn failed(flaw: Flaw) -> List<Text> {
  var lines: List<Text> = ["A trial FAILED. The wizard blacked out"]
  for index, strike in flaw.strikes {
    run = if index == 0 {
      "the adventure"
    } else if strike.is_in_sequel {
      "the sequel to recovery {index}"
    } else {
      "recovery {index}"
    }

    lines.push(match strike.blackout {
      some(blackout) =>
        "  at write {strike.fuse.writes_left + 1} of {run}, {blackout_moment(blackout)}"
      none => "  at the end of {run}"
    })
  }

  lines + ["and after the next recovery, {describe(flaw.problem)}."]
}

fn describe(problem: Problem) -> Text {
  match problem {
    :wrong_cell(cell, found, promised) => "{cell_name(cell)} was {found} and not {promised}"
    :unreadable(lsn) => "record #{lsn} couldn't be read"
    :not_discarded(lsn) => "torn record #{lsn} hadn't been crossed out first, and alone"
    :strayed(lsn) => "it had mattered that record #{lsn} was torn, and not just lost"
    :wrongly_undone(lsn) => "change #{lsn} had been undone twice, or after its commit"
    :not_undone(spell) => "spell {spell} was neither committed nor wholly undone"
  }
}
