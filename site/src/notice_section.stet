// The document's closing section, which tells the grid operator what to expect.
import extra/data_table
import ./clauses { Clauses, Facts, Section }
import ./draft { Draft }
import ./notice_wording { Line, When }
import ./plan { Plan }

pub view NoticeSection(typed: Draft, current: Plan) {
  live lines = notice_wording.lines(current)

  <Section id="notice" number={5} title={notice_wording.title(typed)}>
    if not current.is_fit_to_issue() { <strong class="stamp">"Unfit to issue"</strong> }
    <Facts facts={notice_wording.addresses(typed)}/>
    <Clauses section={5} texts={[notice_wording.opening(typed, current)]}/>
    if not @lines.is_empty() { <Periods lines={@lines}/> }
    <Clauses section={5} first={2} texts={notice_wording.closing(typed, current)}/>
  </Section>
}

view Periods(lines: List<Line>) {
  live columns = [
    data_table.column("step", "Step", sortable: false),
    data_table.column("direction", "Site will", sortable: false),
    data_table.column("start", "From", has_data: false),
    data_table.column("finish", "Until", has_data: false),
    data_table.column("power", "Power", sortable: false, numeric: true),
    data_table.column("energy", "Energy", sortable: false, numeric: true),
  ]
  live table = data_table.table(lines, line => line.step, @columns)

  <data_table.Table table={@table} label="Periods of power" class="periods">
    // The table's own body draws one page of rows, and a document needs them all.
    view body() {
      for index in 0..lines.size {
        row = @table.row_at(index) else continue
        <data_table.TableRow table={@table} index={index} row={row} cell={Cell}/>
      }
    }
  </data_table.Table>
}

view Cell(line: Line, column: Text) {
  match column {
    "step" => "{line.step}"
    "direction" => <b class="kind-{line.direction.name}">{notice_wording.flow(line.direction)}</b>
    "start" => <Time when={line.from}/>
    "finish" => <Time when={line.until}/>
    "power" => "{line.power}"
    else => "{line.energy}"
  }
}

view Time(when: When) {
  <span>"{when.time} " <small>{when.date}</small></span>
}
