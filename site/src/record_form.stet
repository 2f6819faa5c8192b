// Marks a step done, and edits the record of how it ended.
import icons { Icon }
import ./draft { Record, RecordChange, RecordField }
import ./field_input { FieldInput }
import ./ids { FieldId }
import ./mark_done
import ./repeated_time { RepeatedTime }
import ./step_card { Row }
import ./workspace

fn change(row: Row, record_change: RecordChange) {
  workspace.apply(:record(row.step.id, record_change))
}

fn mark(row: Row, record: Record) {
  change(row, :mark_done(record))
  Window.focus(FieldId.record(row.step.id, :time).html())
}

fn reopen(row: Row) {
  change(row, :reopen)
  Window.focus(ids.step_menu(row.step.id))
}

pub view MarkDone(row: Row) {
  record = mark_done.offered_record(workspace.typed, workspace.current) else return

  <button class="small mark-done" on.click={mark(row, record)}>
    <Icon name={icons.check}/>
    "Mark done"
  </button>
}

pub view RecordForm(row: Row, record: Record) {
  <div class="record" role="group" aria-label="Record of {row.name()}">
    <label class="date">
      "Finish date"
      <Input row={row} record={record} field={:date} aria-label="Finish date for {row.name()}"/>
    </label>
    <label>
      "Finish time"
      <Input row={row} record={record} field={:time} aria-label="Finish time for {row.name()}"/>
    </label>
    <label>
      "Charge"
      <span class="input">
        <Input
          row={row}
          record={record}
          field={:level}
          inputmode="decimal"
          aria-label="Recorded charge for {row.name()}"
        />
        <span>"%"</span>
      </span>
    </label>
    <button class="small reopen" aria-label="Reopen {row.name()}" on.click={reopen(row)}>
      "Reopen"
    </button>
    <RepeatedTime
      group="repeated-finish-{row.step.id}"
      verb="Finished"
      moment={record.finish()}
      on.choose={change(row, :choose_finish(value))}
    />
  </div>
}

view Input(row: Row, record: Record, field: RecordField, ...FieldInput) {
  id = FieldId.record(row.step.id, field)

  <FieldInput
    field={id}
    text={record.text_of(field)}
    is_faulty={row.should_mend(id)}
    on.enter={change(row, :enter(field, value))}
    ...
  />
}
