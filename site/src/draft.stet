// A plan exactly as the engineer has typed it, mistakes and all. This is all that's stored.
// Everything else is worked out from it. Only a slip and Mark done write what's been worked out
// back into it, and that's then treated as her typing.
import json { Json }
import time { Date }
import ./entry
import ./site_clock { Showing, SiteClock }
import ./typed_moment { TypedMoment }

pub table Field | label: Str {
  site_name     | "Site name"
  capacity      | "Capacity"
  power_limit   | "Power limit"
  losses        | "Charging losses"
  standby_load  | "Standby load"
  start_date    | "Date"
  start_time    | "Time"
  zone          | "Time zone"
  start_level   | "Starting charge"
  title         | "Test title"
  reference     | "Reference"
  operator      | "Grid operator"
  connection    | "Connection point"
  author        | "Prepared by"
  phone         | "Phone during the test"
}

pub type StepField = level | minutes | until | power | note

pub table Kind  | label: Str      | amount: StepField | uses_power: Bool {
  charge_to     | "Charge to"     | :level            | true
  discharge_to  | "Discharge to"  | :level            | true
  rest          | "Rest for"      | :minutes          | false
  charge_for    | "Charge for"    | :minutes          | true
  discharge_for | "Discharge for" | :minutes          | true
  wait_until    | "Wait until"    | :until            | false
}

// A step keeps the fields that its kind doesn't use, so that changing the kind loses nothing.
// A blank `power` stands for the site's limit.
pub data Step {
  key id: Int,
  kind: Kind,
  level: Text = "",
  minutes: Text = "",
  until: Text = "",
  power: Text = "",
  note: Text = "",
  allows_long_wait: Bool = false,
}

pub type RecordField = date | time | level

// When a step really finished, and at what charge.
pub data Record { date: Text, time: Text, level: Text, showing: Showing = :first }

// A step is done if there's a record at its position, so the done steps can only be the first ones.
pub data Draft {
  site_name: Text = "",
  capacity: Text = "",
  power_limit: Text = "",
  losses: Text = "",
  standby_load: Text = "",
  start_date: Text = "",
  start_time: Text = "",
  start_showing: Showing = :first,
  zone: Text = "",
  start_level: Text = "",
  title: Text = "",
  reference: Text = "",
  operator: Text = "",
  connection: Text = "",
  author: Text = "",
  phone: Text = "",
  steps: List<Step>,
  records: List<Record> = [],
} where records.size <= steps.size

pub Draft is Json

pub fn Draft.text_of(self, field: Field) -> edit Text {
  match field {
    :site_name => @site_name
    :capacity => @capacity
    :power_limit => @power_limit
    :losses => @losses
    :standby_load => @standby_load
    :start_date => @start_date
    :start_time => @start_time
    :zone => @zone
    :start_level => @start_level
    :title => @title
    :reference => @reference
    :operator => @operator
    :connection => @connection
    :author => @author
    :phone => @phone
  }
}

pub fn Step.text_of(self, field: StepField) -> edit Text {
  match field {
    :level => @level
    :minutes => @minutes
    :until => @until
    :power => @power
    :note => @note
  }
}

pub fn Record.text_of(self, field: RecordField) -> edit Text {
  match field {
    :date => @date
    :time => @time
    :level => @level
  }
}

// Any year can be read, since a finish is judged by its distance from its step's start.
pub fn Record.finish(self) -> TypedMoment? { TypedMoment.read(Date.parse(@date), @time, @showing) }

// Returns none if the finish can't be read, or the clocks skip it.
pub fn Record.finish_minute(self, clock: SiteClock) -> Int? { (try @finish()).minute(clock) }

pub fn Draft.has_begun(self) -> Bool { not @records.is_empty() }
pub fn Draft.is_all_done(self) -> Bool { @records.size == @steps.size > 0 }

pub fn Draft.start(self) -> TypedMoment? {
  TypedMoment.read(entry.date(@start_date), @start_time, @start_showing)
}

// Returns none if the start can't be read, or the clocks skip it.
pub fn Draft.start_minute(self, clock: SiteClock) -> Int? { (try @start()).minute(clock) }

pub fn Draft.clock(self) -> SiteClock? { SiteClock.named(@zone.trim()) }

pub type Change =
  | enter(Field, Text)
  | choose_start(Showing)
  | slip(minutes: Int)
  | add(Kind)
  | step(id: Int, change: StepChange)
  | record(id: Int, change: RecordChange)

pub type StepChange =
  | enter(StepField, Text)
  | set_kind(Kind)
  | allow_long_wait(Bool)
  | add_after(Kind)
  | duplicate
  | move(to: Size)
  | remove

pub type RecordChange =
  | mark_done(Record)
  | enter(RecordField, Text)
  | choose_finish(Showing)
  | reopen

spec fn is_rewritten(field: Field, change: Change) -> Bool {
  match change {
    :enter(entered, _) => field == entered
    :slip(_) => field is :start_date | :start_time
    :choose_start(_) | :add(_) | :step(_, _) | :record(_, _) => false
  }
}

// There's one more step, of this kind and at this position, and the others are as they were.
spec fn has_gained(kind: Kind, position: Int, was: [Step], now: [Step]) -> Bool {
  0 <= position < now.size and now[position].kind == kind and now.without(position) == was
}

// The change has been made to the step at this position, and all else is as it was, in order.
// A change that would disturb one of the first `done` steps hasn't been made at all.
spec fn is_only_change(
  change: StepChange,
  position: Int,
  done: Int,
  was: [Step],
  now: [Step],
) -> Bool {
  step = was.get(position) else return false
  if position < done and change is not :enter(:note, _) | :add_after(_) | :duplicate {
    return now == was
  }

  if change is :move(to) and to < done { return now == was }
  others = was.without(position)
  next = if position < done { done } else { position + 1 }
  match change {
    :enter(entered, text) => has_gained(step.kind, position, others, now)
      and now[position].id == step.id
      and now[position].allows_long_wait == step.allows_long_wait
      and every field: StepField {
        now[position].text_of(field) == if field == entered { text } else { step.text_of(field) }
      }
    :set_kind(kind) => now == was.with_item_at(position, Step { ..step, kind })
    :allow_long_wait(allows_long_wait) =>
      now == was.with_item_at(position, Step { ..step, allows_long_wait })
    :add_after(kind) => has_gained(kind, next, was, now) and not now[next].allows_long_wait
    :duplicate =>
      has_gained(step.kind, next, was, now) and Step { ..now[next], id: step.id } == step
    :move(to) => {
      place = min(to, others.size)
      now.get(place) == step and now.without(place) == others
    }
    :remove => now == others
  }
}

// The change has been made to the record at this position, and the others are as they were.
spec fn is_only_record_change(
  change: RecordChange,
  position: Int,
  was: [Record],
  now: [Record],
) -> Bool {
  record = was.get(position) else {
    return if change is :mark_done(made) and position == was.size {
      now == was + [made]
    } else {
      now == was
    }
  }

  match change {
    :mark_done(_) => now == was
    :enter(entered, text) => now.size == was.size
      and now.without(position) == was.without(position)
      and now[position].showing == record.showing
      and every field: RecordField {
        now[position].text_of(field) == if field == entered { text } else { record.text_of(field) }
      }
    :choose_finish(showing) => now == was.with_item_at(position, Record { ..record, showing })
    :reopen => now == was[..position]
  }
}

pub spec fn have_own_ids(steps: [Step]) -> Bool {
  every later in 0..steps.size {
    every earlier in 0..later { steps[earlier].id != steps[later].id }
  }
}

pub fn Draft.apply(edit self, change: Change) {
  // Whatever is typed is kept as it is, even if it's wrong.
  claim if change is :enter(field, text) { @text_of(field) == text }

  // Nothing else that was typed is touched.
  claim every field: Field {
    is_rewritten(field, change) or @text_of(field) == (old self).text_of(field)
  }

  claim match change {
    :enter(_, _) | :choose_start(_) | :slip(_) | :record(_, _) => @steps == old @steps
    :add(kind) => has_gained(kind, old @steps.size, old @steps, @steps)
      and not @steps[@steps.size - 1].allows_long_wait
    :step(id, step_change) => match (old @steps).find_where(step => step.id == id) {
      some(position) => is_only_change(step_change, position, @records.size, old @steps, @steps)
      none => @steps == old @steps
    }
  }

  // A record only changes when it's edited or reopened.
  claim if change is :record(id, record_change)
      and @steps.find_where(step => step.id == id) is some(position) {
    is_only_record_change(record_change, position, old @records, @records)
  } else {
    @records == old @records
  }

  // What has happened is never rewritten, and no record comes to stand for another step.
  claim every i in 0..old @records.size {
    Step { ..@steps[i], note: (old @steps)[i].note } == (old @steps)[i]
  }

  // Only a choice or a slip changes which of two repeated times is the start.
  claim match change {
    :choose_start(showing) => @start_showing == showing
    :slip(_) => true
    else => @start_showing == old @start_showing
  }

  // A slip doesn't write over a start that's half typed.
  claim if change is :slip(_) and (old self).start() is none { identical(self, old self) }

  // Nor does it move a test that has begun.
  claim if change is :slip(_) and old @records.size > 0 { identical(self, old self) }

  // Steps never come to share an id, which would send one's typing to the other.
  claim if have_own_ids(old @steps) { have_own_ids(@steps) }

  match change {
    :enter(field, text) => @text_of(field) = text
    :choose_start(showing) => @start_showing = showing
    :slip(minutes) => if not @has_begun() { @slip(minutes) }
    :add(kind) => @steps.push(@new_step(kind))
    :step(id, step_change) => {
      // Another tab may have removed the step.
      position = @steps.find_where(step => step.id == id) else return
      @change_step(position, step_change)
    }
    :record(id, record_change) => {
      position = @steps.find_where(step => step.id == id) else return
      @change_record(position, record_change)
    }
  }
}

fn Draft.change_step(edit self, position: Size, change: StepChange) {
  require position < @steps.size
  claim is_only_change(change, position, @records.size, old @steps, @steps)

  done = @records.size
  if position < done and change is not :enter(:note, _) | :add_after(_) | :duplicate { return }
  next = max(position + 1, done)
  match change {
    :enter(field, text) => @steps[position].text_of(field) = text
    :set_kind(kind) => @steps[position].kind = kind
    :allow_long_wait(is_allowed) => @steps[position].allows_long_wait = is_allowed
    :add_after(kind) => @steps.insert(next, @new_step(kind))
    :duplicate => @steps.insert(next, Step { ..@steps[position], id: @next_id() })
    :move(to) => if to >= done {
      step = @steps.remove(position)
      @steps.insert(min(to, @steps.size), step)
    }
    :remove => _ = @steps.remove(position)
  }
}

fn Draft.change_record(edit self, position: Size, change: RecordChange) {
  require position < @steps.size
  claim is_only_record_change(change, position, old @records, @records)

  // Another tab may have marked the step done, or reopened it.
  is_done = position < @records.size
  match change {
    :mark_done(record) => if position == @records.size { @records.push(record) }
    :enter(field, text) => if is_done { @records[position].text_of(field) = text }
    :choose_finish(showing) => if is_done { @records[position].showing = showing }
    :reopen => if is_done { @records.truncate(position) }
  }
}

pub fn Draft.next_id(self) -> Int {
  claim every step in @steps { step.id != result }

  (@steps.map(step => step.id).max() else 0) + 1
}

fn Draft.new_step(self, kind: Kind) -> Step {
  level = if kind == :discharge_to { "20" } else { "100" }
  Step { id: @next_id(), kind, level, minutes: "30", until: "06:00" }
}

// Moves the start by real minutes. One that the clocks skip, or whose zone can't be read, isn't a
// real time, so that goes round the clock's face.
fn Draft.slip(edit self, minutes: Int) {
  if @clock() is some(clock) and @start_minute(clock) is some(minute) {
    @set_start(TypedMoment.at(minute + minutes, clock))
  } else if @start() is some(start) {
    @set_start(start.plus_on_face(minutes) else return)
  }
}

fn Draft.set_start(edit self, start: TypedMoment) {
  @start_date = start.date_text()
  @start_time = start.time_text()
  @start_showing = start.showing
}
