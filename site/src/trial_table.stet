import fields
import extra/data_table { column }
import ./trial { Trial, tally }
import ./wording { hint_text }

pub data Row { number: Int, hint: Int, amber: Int, blue: Int, undecided: Int }
pub Row is fields.Fields

fn rows(trials: [Trial]) -> List<Row> {
  List.filled_by(trials.size, i => {
    trial.Tally { amber, blue, undecided } = tally(trials[i..i + 1])
    Row { number: i + 1, hint: trials[i].hint, amber, blue, undecided }
  })
}

// Where each trial's milliseconds went.
pub view TrialTable(trials: [Trial]) {
  live columns = [
    column("number", "Trial"),
    column("hint", "Hint"),
    column("amber", "Amber", numeric: true),
    column("blue", "Blue", numeric: true),
    column("undecided", "Undecided", numeric: true),
  ]
  live table = data_table.table(rows(trials), row => "{row.number}", @columns)

  <data_table.Table table={@table} label="Milliseconds in each trial" cards={false} class="trials">
    view cell(row, field) {
      match field {
        "hint" => "{hint_text(row.hint)}"
        "amber" => "{row.amber.with_commas()}"
        "blue" => "{row.blue.with_commas()}"
        "undecided" => "{row.undecided.with_commas()}"
        else => "{row.number}"
      }
    }
  </data_table.Table>
}
