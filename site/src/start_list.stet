// Who has entered. This is all that's shown of them until the start.
import extra/data_table
import ../../src/entering { Entrant }
import ./bib { Bib }

pub view StartList(race_id: Str) {
  live entrants = Server.entering.start_list(race_id)
  live columns = [data_table.column("bib", "Bib", width: 88), data_table.column("name", "Runner")]
  live table = data_table.table(@entrants, (entrant: Entrant) => "{entrant.bib}", @columns)

  <div class="row">
    <h2>"Start list"</h2>
    <div class="end"><data_table.Search table={@table}/></div>
  </div>
  <data_table.Table table={@table} label="Start list" cards={false} empty="Nobody has entered yet.">
    view cell(entrant, field) {
      if field == "bib" { <Bib number={entrant.bib}/> } else { {entrant.name} }
    }
  </data_table.Table>
  <data_table.Footer table={@table}/>
}
