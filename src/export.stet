// Writes a plan as CSV, with a row for each account.
import csv
import ./plan { Plan }

// Excel needs the byte-order mark to read the text as UTF-8.
const mark = "\u{feff}"

pub fn assignments(plan: Plan) -> Text {
  // After the byte-order mark, the text reads back as exactly these cells.
  claim result.starts_with(mark)
    and csv.is_written_table(result.bytes[mark.size..], cells(plan), ',', true)

  rows = cells(plan)
  var writer = csv.Writer.for_people(',')
  for at, row in rows {
    // The text so far reads back as the rows so far.
    invariant csv.is_written_table(writer.pending_text(), rows[..at], ',', true)

    spec before = writer.pending_text()
    writer.write_row(row)
    proof csv.written_table_grows(writer.pending_text(), before, rows, at, writer)
  }

  "{mark}{writer.take_text()}"
}

fn cells(plan: Plan) -> List<List<Text>> {
  // Below the header, every account has one row, in order, which names its representative.
  claim result.size == plan.accounts.size + 1
  claim every row in result { row.size == 4 }
  claim every at, account in plan.accounts {
    result[at + 1][0] == account.id and result[at + 1][1] == plan.reps[plan.rep_of[at]].id
  }

  claim every at, account in plan.accounts {
    previous = result[at + 1][2]
    match account.holder {
      :nobody => previous == ""
      :departed(name) => previous == name
      :held(holder) | :locked(holder) | :protected(holder) =>
        holder < plan.reps.size and previous == plan.reps[holder].id
    }
  }

  var rows: List<List<Text>> = [["id", "rep", "previous_rep", "km"]]
  for at, account in plan.accounts {
    rep = plan.reps[plan.rep_of[at]]
    previous: Text = match account.holder {
      :nobody => ""
      :departed(name) => name
      :held(holder) | :locked(holder) | :protected(holder) => plan.reps[holder].id
    }

    rows.push([account.id, rep.id, previous, rep.base.km_to(account.place).to_fixed(1)])
  }

  rows
}
