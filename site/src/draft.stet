// A plan exactly as the engineer has typed it, mistakes and all. This is all that's stored.
// Everything else is worked out from it, and nothing that's worked out is ever written back.
import json { Json }
import zone { LocalTime }
import ./entry
import ./site_clock { Showing, SiteClock }

pub table Field | label: Str {
  site_name     | "Site name"
  capacity      | "Capacity"
  power_limit   | "Power limit"
  losses        | "Charging losses"
  start_date    | "Date"
  start_time    | "Time"
  zone          | "Time zone"
  start_level   | "Starting charge"
  title         | "Test title"
  reference     | "Reference"
  operator      | "Grid operator"
  connection    | "Connection point"
  author        | "Prepared by"
  phone         | "Phone during the test"
}

pub type StepField = level | minutes | until | power | note

pub table Kind  | label: Str      | amount: StepField | uses_power: Bool {
  charge_to     | "Charge to"     | :level            | true
  discharge_to  | "Discharge to"  | :level            | true
  rest          | "Rest for"      | :minutes          | false
  charge_for    | "Charge for"    | :minutes          | true
  discharge_for | "Discharge for" | :minutes          | true
  wait_until    | "Wait until"    | :until            | false
}

// A step keeps the fields that its kind doesn't use, so that changing the kind loses nothing.
// A blank `power` stands for the site's limit.
pub data Step {
  key id: Int,
  kind: Kind,
  level: Text = "",
  minutes: Text = "",
  until: Text = "",
  power: Text = "",
  note: Text = "",
  allows_long_wait: Bool = false,
}

pub data Draft {
  site_name: Text = "",
  capacity: Text = "",
  power_limit: Text = "",
  losses: Text = "",
  start_date: Text = "",
  start_time: Text = "",
  start_showing: Showing = :first,
  zone: Text = "",
  start_level: Text = "",
  title: Text = "",
  reference: Text = "",
  operator: Text = "",
  connection: Text = "",
  author: Text = "",
  phone: Text = "",
  steps: List<Step>,
}

pub Draft is Json

pub fn Draft.text_of(self, field: Field) -> edit Text {
  match field {
    :site_name => @site_name
    :capacity => @capacity
    :power_limit => @power_limit
    :losses => @losses
    :start_date => @start_date
    :start_time => @start_time
    :zone => @zone
    :start_level => @start_level
    :title => @title
    :reference => @reference
    :operator => @operator
    :connection => @connection
    :author => @author
    :phone => @phone
  }
}

pub fn Step.text_of(self, field: StepField) -> edit Text {
  match field {
    :level => @level
    :minutes => @minutes
    :until => @until
    :power => @power
    :note => @note
  }
}

pub fn Draft.start(self) -> LocalTime? {
  LocalTime { date: try entry.date(@start_date), time: try entry.time_of_day(@start_time) }
}

pub fn Draft.clock(self) -> SiteClock? { SiteClock.named(@zone.trim()) }

pub type Change =
  | enter(Field, Text)
  | choose_start(Showing)
  | slip(minutes: Int)
  | add(Kind)
  | step(id: Int, change: StepChange)

pub type StepChange =
  | enter(StepField, Text)
  | set_kind(Kind)
  | allow_long_wait(Bool)
  | add_after(Kind)
  | duplicate
  | move(to: Size)
  | remove

spec fn is_rewritten(field: Field, change: Change) -> Bool {
  match change {
    :enter(entered, _) => field == entered
    :slip(_) => field is :start_date | :start_time
    :choose_start(_) | :add(_) | :step(_, _) => false
  }
}

// There's one more step, of this kind and at this position, and the others are as they were.
spec fn has_gained(kind: Kind, position: Int, was: [Step], now: [Step]) -> Bool {
  0 <= position < now.size and now[position].kind == kind and now.without(position) == was
}

// The change has been made to the step at this position, and all else is as it was, in order.
spec fn is_only_change(change: StepChange, position: Int, was: [Step], now: [Step]) -> Bool {
  step = was.get(position) else return false
  others = was.without(position)
  match change {
    :enter(entered, text) => has_gained(step.kind, position, others, now)
      and now[position].id == step.id
      and now[position].allows_long_wait == step.allows_long_wait
      and every field: StepField {
        now[position].text_of(field) == if field == entered { text } else { step.text_of(field) }
      }
    :set_kind(kind) => now == was.with_item_at(position, Step { ..step, kind })
    :allow_long_wait(allows_long_wait) =>
      now == was.with_item_at(position, Step { ..step, allows_long_wait })
    :add_after(kind) =>
      has_gained(kind, position + 1, was, now) and not now[position + 1].allows_long_wait
    :duplicate => has_gained(step.kind, position + 1, was, now)
      and Step { ..now[position + 1], id: step.id } == step
    :move(to) => {
      place = min(to, others.size)
      now.get(place) == step and now.without(place) == others
    }
    :remove => now == others
  }
}

pub spec fn have_own_ids(steps: [Step]) -> Bool {
  every later in 0..steps.size {
    every earlier in 0..later { steps[earlier].id != steps[later].id }
  }
}

pub fn Draft.apply(edit self, change: Change) {
  // Whatever is typed is kept as it is, even if it's wrong.
  claim if change is :enter(field, text) { @text_of(field) == text }

  // Nothing else that was typed is touched.
  claim every field: Field {
    is_rewritten(field, change) or @text_of(field) == (old self).text_of(field)
  }

  claim match change {
    :enter(_, _) | :choose_start(_) | :slip(_) => @steps == old @steps
    :add(kind) => has_gained(kind, old @steps.size, old @steps, @steps)
      and not @steps[@steps.size - 1].allows_long_wait
    :step(id, step_change) => match (old @steps).find_where(step => step.id == id) {
      some(position) => is_only_change(step_change, position, old @steps, @steps)
      none => @steps == old @steps
    }
  }

  // Only a choice or a slip changes which of two repeated times is the start.
  claim match change {
    :choose_start(showing) => @start_showing == showing
    :slip(_) => true
    else => @start_showing == old @start_showing
  }

  // A slip doesn't write over a start that's half typed.
  claim if change is :slip(_) and (old self).start() is none { identical(self, old self) }

  // Steps never come to share an id, which would send one's typing to the other.
  claim if have_own_ids(old @steps) { have_own_ids(@steps) }

  match change {
    :enter(field, text) => @text_of(field) = text
    :choose_start(showing) => @start_showing = showing
    :slip(minutes) => @slip(minutes)
    :add(kind) => @steps.push(@new_step(kind))
    :step(id, step_change) => {
      // Another tab may have removed the step.
      position = @steps.find_where(step => step.id == id) else return
      @change_step(position, step_change)
    }
  }
}

fn Draft.change_step(edit self, position: Size, change: StepChange) {
  require position < @steps.size
  claim is_only_change(change, position, old @steps, @steps)

  match change {
    :enter(field, text) => @steps[position].text_of(field) = text
    :set_kind(kind) => @steps[position].kind = kind
    :allow_long_wait(is_allowed) => @steps[position].allows_long_wait = is_allowed
    :add_after(kind) => @steps.insert(position + 1, @new_step(kind))
    :duplicate => @steps.insert(position + 1, Step { ..@steps[position], id: @next_id() })
    :move(to) => {
      step = @steps.remove(position)
      @steps.insert(min(to, @steps.size), step)
    }
    :remove => _ = @steps.remove(position)
  }
}

pub fn Draft.next_id(self) -> Int {
  claim every step in @steps { step.id != result }

  (@steps.map(step => step.id).max() else 0) + 1
}

fn Draft.new_step(self, kind: Kind) -> Step {
  level = if kind == :discharge_to { "20" } else { "100" }
  Step { id: @next_id(), kind, level, minutes: "30", until: "06:00" }
}

// Moves the start by real minutes. One that the clocks skip, or whose zone can't be read, isn't a
// real time, so that goes round the clock's face.
fn Draft.slip(edit self, minutes: Int) {
  start = @start() else return
  if @clock() is some(clock) and clock.minute_of(start, @start_showing) is some(minute) {
    @set_start(clock.shows(minute + minutes))
    @start_showing = clock.showing_at(minute + minutes)
  } else {
    @set_start(start.plus(1m * minutes) else return)
  }
}

fn Draft.set_start(edit self, wall: LocalTime) {
  @start_date = "{wall.date}"
  @start_time = "{wall.time.hour.zero_pad(2)}:{wall.time.minute.zero_pad(2)}"
}
