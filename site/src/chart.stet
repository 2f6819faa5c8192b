// Figure 1 of the document: the expected charge, above the power at the grid connection.
import ./chart_layout { Band }
import ./plan { Plan }
import ./units { percent }
import ./wording

// Heights are in pixels, and widths in percent, so that the text keeps its size on any screen.
const charge_top = 20
const charge_height = 110
const power_zero = 178
const power_height = 26
const axis = power_zero + power_height

// A narrower step, in thousandths of the width, has no room for its number.
const least_labeled_width = 60

// A shorter step's bar is drawn this wide, so that it can be seen.
const least_bar_width = 3

pub view Chart(current: Plan, attended: Size?) {
  timing = current.timing else return

  if timing.schedule.legs.is_empty() { return }

  limit = units.power(timing.schedule.battery.power_limit)
  done_width = chart_layout.done_width(timing.schedule)

  <figure>
    <svg class="plot" style.height="{axis + 36}px" role="img" aria-labelledby="chart-caption">
      if done_width is some(width) { <DonePart width={width}/> }
      for level in [0, 50, 100] {
        <Rule y={charge_top + charge_height * (100 - level) / 100} label="{level}%"/>
      }
      <Rule y={power_zero - power_height} label="Deliver"/>
      <Rule y={power_zero} label="0 MW"/>
      <Rule y={axis} label="Draw"/>
      for i, tick in chart_layout.ticks(timing) key i {
        x = percent(tick.x)
        <line x1={x} x2={x} y1={charge_top} y2={axis + 4}/>
        <text class="tick" x={x} y={axis + 17}>{tick.time}</text>
        if not tick.day.is_empty() {
          <text class="tick day" x={x} y={axis + 31}>{tick.day}</text>
        }
      }
      for position, band in chart_layout.bands(timing.schedule) key position {
        <StepBand band={band} position={position} is_attended={position == attended}/>
      }
    </svg>
    <figcaption id="chart-caption">
      if done_width is none {
        "Figure 1. Expected charge,"
      } else {
        "Figure 1. The part marked Done joins the recorded charges, and shows no power, since none was recorded. Any other part shows expected charge,"
      }
      " and power at the grid connection up to the limit of {limit}."
      if current.whole_timing() is none { " It stops at the first flagged step." }
    </figcaption>
  </figure>
}

view DonePart(width: Int) {
  is_narrow = width < least_labeled_width

  <g class="done-part">
    <rect
      x="0"
      width={percent(max(width, least_bar_width))}
      y={charge_top}
      height={axis - charge_top}
    />
    // The caption refers to this label, so a part that's too narrow to hold it has it sticking out.
    <text
      class.sticks-out={is_narrow}
      x={percent(if is_narrow { 0 } else { width / 2 })}
      y={charge_top + charge_height + 15}
    >
      "Done"
    </text>
  </g>
}

view Rule(y: Int, label: Str) {
  <g>
    <line x1="0" x2="100%" y1={y} y2={y}/>
    <text class="scale" x="-7" y={y + 4}>{label}</text>
  </g>
}

view StepBand(band: Band, position: Int, is_attended: Bool) {
  (left, right) = (band.left, band.right)
  slope = "{left},{1000 - band.start_level} {right},{1000 - band.finish_level}"
  height = (band.power * power_height).ceil_div(1000)

  <g
    class="kind-{band.direction?.name else "rest"}"
    class.done={band.is_done}
    class.attended={is_attended}
  >
    <svg
      y={charge_top}
      width="100%"
      height={charge_height}
      viewBox="0 0 1000 1000"
      preserveAspectRatio="none"
    >
      <polygon points="{left},1000 {slope} {right},1000"/>
      <polyline points={slope}/>
    </svg>
    if band.direction is some(direction) {
      top = if direction == :charge { power_zero } else { power_zero - height }
      width = max(right - left, least_bar_width)
      <rect x={percent(left)} width={percent(width)} y={top} height={height}/>
    }
    if right - left >= least_labeled_width {
      <text class="band-number" x={percent((left + right) / 2)} y={charge_top - 8}>
        {wording.step_number(position)}
      </text>
    }
  </g>
}
