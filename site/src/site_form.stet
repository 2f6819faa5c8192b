// The fields that describe the site, the start of the test and the document.
import widgets/combobox { Combobox }
import ./advice
import ./draft { Field }
import ./field_input { FieldInput }
import ./ids { FieldId }
import ./repeated_time { RepeatedTime }
import ./units
import ./workspace
import ./zone_search

pub view SiteFields() {
  <Group title="Site" fields={[:site_name, :capacity, :power_limit, :losses, :standby_load]}>
    <Entry field={:site_name}/>
    <Entry field={:capacity} unit="MWh"/>
    <Entry field={:power_limit} unit="MW"/>
    <Entry field={:losses} unit="%"/>
    <Entry field={:standby_load} unit="MW" is_optional/>
  </Group>
}

pub view StartFields() {
  <Group title="Start" fields={[:start_date, :start_time, :zone, :start_level]}>
    view tools() { <SlipButtons/> }
    <label class="long">"Date" <Input field={:start_date}/></label>
    <Entry field={:start_time}/>
    <ZoneEntry/>
    <Entry field={:start_level} unit="%"/>
    <RepeatedTime
      class="repeated-start"
      group="repeated-start"
      verb="Start"
      moment={workspace.typed.start()}
      on.choose={workspace.apply(:choose_start(value))}
    />
  </Group>
}

pub view DocumentFields() {
  <Group title="Document" fields={[:title, :operator]}>
    <Entry field={:title} is_wide/>
    <Entry field={:operator} is_wide/>
    <Entry field={:connection} is_wide is_optional/>
    <Entry field={:reference} is_wide is_optional/>
    <Entry field={:author} is_wide is_optional/>
    <Entry field={:phone} is_wide is_optional/>
  </Group>
}

// The fields are too narrow to hold a sentence, so their mistakes are listed below them all.
view Group(title: Str, fields: [Field], children: view(), tools: view()) {
  <section class="group">
    <header><h2>{title}</h2> tools()</header>
    <div class="fields">children()</div>
    for field in fields {
      if is_faulty(field) {
        <p class="problem" role="alert" id={ids.plan_message(field)}>
          {advice.for_field(field, workspace.typed)}
        </p>
      }
    }
  </section>
}

fn is_faulty(field: Field) -> Bool { workspace.current.faulty_fields.has(field) }

view Input(field: Field, ...FieldInput) {
  <FieldInput
    field={:plan(field)}
    text={workspace.typed.text_of(field)}
    is_faulty={is_faulty(field)}
    on.enter={workspace.apply(:enter(field, value))}
    ...
  />
}

view Entry(field: Field, unit: Str = "", is_wide: Bool = false, is_optional: Bool = false) {
  placeholder = if is_optional { "Optional" } else { "" }

  <label class.long={is_wide} class.whole-line={field == :site_name}>
    {field.label}
    if unit.is_empty() {
      <Input field={field} placeholder={placeholder}/>
    } else {
      <span class="input">
        <Input
          field={field}
          inputmode="decimal"
          placeholder={placeholder}
          aria-label="{field.label} in {unit}"
        />
        <span>{unit}</span>
      </span>
    }
  </label>
}

view ZoneEntry() {
  live offered = zone_search.offered(workspace.typed.zone)
  live is_clear = zone_search.meant(workspace.typed.zone) is not none

  <label class="long">
    "Time zone"
    <Combobox
      id={FieldId.plan(:zone).html()}
      aria-label="Time zone"
      aria-invalid={is_faulty(:zone)}
      aria-describedby={ids.plan_message(:zone)}
      mode={if @is_clear { :auto_highlight } else { :suggest }}
      text={workspace.typed.zone}
      options={@offered}
      no_options="Try the nearest large city."
      on.input={workspace.apply(:enter(:zone, value))}
      on.pick={workspace.apply(:enter(:zone, value))}
    >
      view row(name) { {name} }
    </Combobox>
  </label>
}

view SlipButtons() {
  <div class="slips" role="group" aria-label="Move the whole test">
    <span class="muted">"Slip by"</span>
    for minutes in [-60, -15, 15, 60] {
      amount = units.duration(minutes.abs())
      <button
        class="small"
        aria-label="Start {amount} {if minutes < 0 { "earlier" } else { "later" }}"
        aria-describedby="slip-hint"
        disabled={workspace.typed.start() is none or workspace.typed.has_begun()}
        on.click={workspace.apply(:slip(minutes))}
      >
        "{if minutes < 0 { "−" } else { "+" }}{amount}"
      </button>
    }
  </div>
  if workspace.typed.has_begun() {
    <p id="slip-hint" class="muted">
      "The test can't slip while a step is done. Add a rest instead."
    </p>
  }
}
