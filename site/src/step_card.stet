// One step in the editor: its fields, and either its times or what's wrong with it.
import icons { Icon }
import widgets/menus { Menu, MenuItem }
import ./advice
import ./attention
import ./battery { Leg }
import ./draft { Change, Kind, Record, Step, StepChange, StepField }
import ./ids { FieldId }
import ./plan { Verdict }
import ./record_form { MarkDone, RecordForm }
import ./timing { Timing }
import ./units
import ./wording
import ./workspace

pub data Row { position: Size, step: Step, record: Record?, verdict: Verdict }

pub fn Row.name(self) -> Text { "step {wording.step_number(@position)}" }

fn Row.is_done(self) -> Bool { @record is not none }

pub fn Row.should_mend(self, field: FieldId) -> Bool {
  @verdict is :flagged(problem) and advice.fields_to_mend(problem, @step).has(field)
}

fn change(row: Row, step_change: StepChange) { workspace.apply(:step(row.step.id, step_change)) }

// Makes a change that adds a step, and puts the cursor in that step.
pub fn add(addition: Change) {
  id = workspace.typed.next_id()
  workspace.apply(addition)
  Window.focus(FieldId.amount(id).html())
}

pub view StepCard(row: Row, is_next: Bool = false) {
  // An undo can remove this while it has the focus, and then no `focusout` comes.
  task lose_attention {
    on_exit(() => if attention.step == row.step.id { attention.set_step(none) })
    await until false
  }

  <div
    class="step kind-{row.step.kind.name}"
    class.flagged={row.verdict is :flagged(_)}
    on.focusin={attention.set_step(row.step.id)}
    on.focusout={attention.set_step(none)}
  >
    <span class="step-number">{wording.step_number(row.position)}</span>
    <Instruction row={row}/>
    <StepMenu row={row}/>
    if row.record is some(record) { <RecordForm row={row} record={record}/> }
    match row.verdict {
      :timed(leg) => if workspace.current.timing is some(timing) {
        <Outcome leg={leg} timing={timing}/>
      }
      :flagged(problem) => <p
        class="outcome problem"
        role="alert"
        id={ids.step_message(row.step.id)}
      >
        {advice.for_step(problem, row.step)}
      </p>
      :waiting => <p class="outcome muted">"Not timed until the problem above is fixed."</p>
    }
    <textarea
      class="note"
      rows="1"
      aria-label="Note for {row.name()}"
      placeholder="Add a note"
      value={row.step.note}
      on.input={change(row, :enter(:note, value))}
    ></textarea>
    if is_next { <MarkDone row={row}/> }
  </div>
}

// The fields read as a sentence, such as "Charge to 100 % at 50 MW".
view Instruction(row: Row) {
  kind = row.step.kind
  (label, unit) = match kind.amount {
    :level => ("Level", "%")
    :minutes => ("Minutes", "min")
    else => ("Time", "")
  }

  <div class="instruction">
    <select
      aria-label="Kind of {row.name()}"
      value={kind}
      disabled={row.is_done()}
      on.change={change(row, :set_kind(value))}
    >
      for choice in Kind.all { <option value={choice.name}>{choice.label}</option> }
    </select>
    <span class="input">
      <Input
        row={row}
        field={kind.amount}
        inputmode={if kind.amount == :until { "text" } else { "decimal" }}
        aria-label="{label} for {row.name()}"
      />
      <span>{unit}</span>
    </span>
    if kind.uses_power {
      <span class="power">
        <span class="muted">"at"</span>
        <span class="input">
          <Input
            row={row}
            field={:power}
            inputmode="decimal"
            aria-label="Power for {row.name()}"
            placeholder={if row.is_done() { "limit" } else { workspace.typed.power_limit }}
          />
          <span>"MW"</span>
        </span>
      </span>
    }
    if kind == :wait_until {
      <label class="long-wait">
        <input
          type="checkbox"
          aria-label="Allow a long wait for {row.name()}"
          checked={row.step.allows_long_wait}
          disabled={row.is_done()}
          on.change={change(row, :allow_long_wait(checked))}
        />
        "Allow a long wait"
      </label>
    }
  </div>
}

view Input(row: Row, field: StepField, ...input) {
  id = FieldId.of_instruction(row.step.id, field)

  <input
    id={id.html()}
    autocomplete="off"
    value={row.step.text_of(field)}
    disabled={row.is_done()}
    aria-invalid={row.should_mend(id)}
    aria-describedby={id.message()}
    on.input={change(row, :enter(field, value))}
    ...
  />
}

view Outcome(leg: Leg, timing: Timing) {
  (clock, site) = (timing.clock, timing.schedule.battery)
  (from, to) = (leg.start, leg.finish)

  <p class="outcome">
    <span class="times">
      <b>"{clock.time(from.minute)} → {clock.time(to.minute)}"</b>
      if clock.date(to.minute) != clock.date(timing.schedule.start.minute) {
        " "
        <span class="badge">{clock.day(to.minute)}</span>
      }
    </span>
    <span class="duration muted">{units.duration(leg.minutes())}</span>
    <span class="levels">"{units.level(from.charge, site)} → {units.level(to.charge, site)}"</span>
    <span class="gauge" aria-hidden="true">
      <span class="kept" style.width="{min(from.charge, to.charge) * 100 / site.full()}%"></span>
      <span
        class="moved"
        style.width="{(to.charge - from.charge).abs() * 100 / site.full()}%"
      ></span>
    </span>
  </p>
}

view StepMenu(row: Row) {
  <Menu id={ids.step_menu(row.step.id)} class="ghost icon small" aria-label="More for {row.name()}">
    view label() { <Icon name={icons.ellipsis}/> }
    <MenuItem on.click={add(:step(row.step.id, :add_after(:rest)))}>"Insert a step below"</MenuItem>
    <MenuItem on.click={add(:step(row.step.id, :duplicate))}>"Duplicate"</MenuItem>
    if not row.is_done() {
      <MenuItem on.click={change(row, :remove)}>"Remove"</MenuItem>
    }
  </Menu>
}
