// Writes a plan as CSV, with a row for each account.
import csv
import ./plan { Plan }

pub fn assignments(plan: Plan) -> Text {
  var writer = csv.Writer.for_people(',')
  writer.write_row(["id", "rep", "previous_rep", "km"])
  for at, account in plan.accounts {
    rep = plan.reps[plan.rep_of[at]]
    previous: Text = match account.holder {
      :nobody => ""
      :departed(name) => name
      :held(holder) | :locked(holder) => plan.reps[holder].id
    }

    writer.write_row([account.id, rep.id, previous, rep.base.km_to(account.place).to_fixed(1)])
  }

  // Excel needs the byte-order mark to read the text as UTF-8.
  "\u{feff}{writer.take_text()}"
}
