// Who has entered. This is all that's shown of them until the start.
import calls { Seen }
import fields
import extra/data_table
import ../../src/entering { Entrant }
import ../../src/races { Overview }
import ./bib { Bib }
import ./reason_dialog { ReasonDialog }
import ./wording { wave_name }

// An entrant with their wave's name, so that the table can search and sort by it.
data Row { bib: Int, name: Text, wave: Text, entrant: Entrant }

Row is fields.Fields

pub view StartList(race: Overview) {
  // This is a copy of the row that was pressed, so it stays the same if their bib changes hands.
  var removing: Entrant? = none
  live entrants = Server.entering.start_list(race.id)
  live rows = @entrants.map(all => all.map(entrant => row_for(race, entrant)))
  live columns = columns_for(race)
  live table = data_table.table(@rows, (row: Row) => "{row.bib}", @columns)

  <div class="row">
    <h2>"Start list"</h2>
    <div class="end"><data_table.Search table={@table}/></div>
  </div>
  <data_table.Table table={@table} label="Start list" cards={false} empty="Nobody has entered yet.">
    view cell(row, field) {
      match field {
        "bib" => <Bib number={row.bib}/>
        "name" => "{row.name}"
        "wave" => "{row.wave}"
        else => <button
          class="ghost small"
          aria-label="Remove {row.name} (bib {row.bib})"
          on.click={@removing = row.entrant}
        >
          "Remove…"
        </button>
      }
    }
  </data_table.Table>
  <data_table.Footer table={@table}/>
  if @removing is some(entrant) {
    <ReasonDialog
      label="Remove an entry"
      question="Remove {entrant.name} (bib {entrant.bib})?"
      example="Entered twice"
      verb="Remove"
      on.confirm={
        // allow(unchecked-edit): The dialog names a copy, which no refresh changes.
        await Server.entering.remove(race.id, Seen.of(entrant), value)
      }
      on.close={@removing = none}
    >
      "Only they will see this. Their prediction is deleted unseen, and they can enter again."
    </ReasonDialog>
  }
}

fn row_for(race: Overview, entrant: Entrant) -> Row {
  Row { bib: entrant.bib, name: entrant.name, wave: wave_name(race, entrant.wave_id), entrant }
}

fn columns_for(race: Overview) -> List<data_table.Column> {
  var columns: List<data_table.Column> = [
    data_table.column("bib", "Bib", width: 72),
    data_table.column("name", "Runner"),
  ]
  if race.waves.size > 1 { columns.push(data_table.column("wave", "Wave")) }

  if race.may_manage and race.phase is :entering {
    columns.push(data_table.actions_column("Remove", width: 112))
  }

  columns
}
