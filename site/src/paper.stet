// The formal document, as it will be printed.
import ./advice
import ./battery { Leg }
import ./chart { Chart }
import ./clauses { Clause, Clauses, Facts, Section }
import ./draft { Draft, Step }
import ./notice_section { NoticeSection }
import ./plan { Plan }
import ./timing { Timing }
import ./units
import ./wording

// `attended` is the position of a step to highlight on the screen.
pub view Paper(typed: Draft, current: Plan, attended: Size?) {
  is_fit = current.is_fit_to_issue()

  <article id="paper" class="paper light" class.unfit={not is_fit} aria-label="Test plan">
    <header>
      if not is_fit { <strong class="stamp">"Unfit to issue"</strong> }
      <p class="kicker">"Battery test plan"</p>
      <h1>{wording.title(typed)}</h1>
      <Facts
        facts={[
          ("Site", wording.site_name(typed)),
          ("Reference", typed.reference),
          ("Prepared by", typed.author),
        ]}
      />
    </header>
    <Section id="summary" number={1} title="Summary">
      <Clauses section={1} texts={wording.summary(typed, current)}/>
      <Chart current={current} attended={attended}/>
    </Section>
    <Section id="basis" number={2} title="Basis of calculation">
      <Clauses section={2} texts={wording.basis(typed, current)}/>
    </Section>
    <Section id="procedure" number={3} title="Procedure">
      if typed.steps.is_empty() { <p class="gap">"No steps have been entered."</p> }
      for position, step in typed.steps {
        <StepClause
          position={position}
          step={step}
          is_done={position < typed.records.size}
          current={current}
          is_attended={position == attended}
        />
      }
    </Section>
    <Approval text={wording.approval(typed)}/>
    <NoticeSection typed={typed} current={current}/>
  </article>
}

view StepClause(position: Size, step: Step, is_done: Bool, current: Plan, is_attended: Bool) {
  verdict = current.verdicts.get(position) else return

  <Clause
    number={wording.step_number(position)}
    id="clause-{step.id}"
    class="procedure-step kind-{step.kind.name}"
    class.attended={is_attended}
    class.flagged={verdict is :flagged(_)}
  >
    if verdict is :timed(leg) and current.timing is some(timing) {
      <Order text={wording.instruction(step, leg, timing)} note={step.note} is_done={is_done}/>
      <Figures leg={leg} timing={timing}/>
    } else {
      <Order text={wording.instruction_as_typed(step)} note={step.note} is_done={is_done}/>
      if verdict is :flagged(problem) {
        <p class="problem">{advice.for_step(problem, step)}</p>
      } else {
        <p class="gap">"Not yet timed."</p>
      }
    }
  </Clause>
}

view Order(text: Str, note: Str, is_done: Bool) {
  <p>
    if is_done { <strong class="done-mark">"Done"</strong> " " }
    <b>{text}</b> " {note.trim()}"
  </p>
}

view Figures(leg: Leg, timing: Timing) {
  clock = timing.clock

  <dl class="figures">
    <Figure
      name="Start"
      main={clock.zoned_time(leg.start.minute)}
      detail={clock.date(leg.start.minute)}
    />
    <Figure
      name="Finish"
      main={clock.zoned_time(leg.finish.minute)}
      detail={clock.date(leg.finish.minute)}
    />
    <Figure name="Duration" main={units.duration(leg.minutes())}/>
    <Figure
      name={if leg.is_done() { "Recorded charge" } else { "Expected charge" }}
      main={units.level(leg.finish.charge, timing.schedule.battery)}
      detail={units.energy(leg.finish.charge)}
    />
  </dl>
}

view Figure(name: Str, main: Str, detail: Str = "") {
  <div><dt>{name}</dt><dd>"{main} " <small>{detail}</small></dd></div>
}

view Approval(text: Str) {
  <Section id="approval" number={4} title="Approval">
    <Clause number="4.1">
      <p>{text}</p>
      <div class="signatures">
        for blank in ["Approved by", "Signature", "Date signed"] { <span>{blank}</span> }
      </div>
    </Clause>
  </Section>
}
