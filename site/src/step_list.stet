// The list of steps, with the buttons that add to it.
import icons { Icon }
import extra/sortable { Sortable }
import ./draft { Kind }
import ./ids
import ./step_card { Row, StepCard }
import ./wording
import ./workspace

const usual_kinds: List<(Kind, Text)> = [
  (:charge_to, "Charge"),
  (:discharge_to, "Discharge"),
  (:rest, "Rest"),
  (:wait_until, "Wait until"),
]

pub view StepList() {
  live rows = List.filled_by(workspace.typed.steps.size, position => Row {
    position,
    step: workspace.typed.steps[position],
    record: workspace.typed.records.get(position),
    verdict: workspace.current.verdicts[position],
  })

  live done = workspace.typed.records.size

  <section class="group">
    <header><h2>"Steps"</h2></header>
    if @rows.is_empty() {
      <p class="empty">"There are no steps yet. Most tests begin with a charge."</p>
    }
    // The done steps are a list of their own, so that nothing can be dragged among them.
    if @done > 0 {
      <ul class="steps done-steps" aria-label="Done steps">
        for row in @rows[..@done] key row.step.id { <li><StepCard row={row}/></li> }
      </ul>
    }
    <Sortable
      class="steps"
      label="Steps"
      tabindex="-1"
      items={@rows[@done..]}
      id={row => row.step.id}
      name={row => "step {wording.step_number(row.position)}"}
      by_handle_only
      on.move={workspace.apply(:step(value.id, :move(@done + value.to.index)))}
    >
      view row(row) { <StepCard row={row} is_next={row.position == @done}/> }
    </Sortable>
    <div class="adders">
      for (kind, label) in usual_kinds key kind {
        <button
          id={ids.add_button(kind)}
          aria-label="Add step: {label}"
          on.click={step_card.add(:add(kind))}
        >
          <Icon name={icons.plus}/>
          {label}
        </button>
      }
    </div>
  </section>
}
