// What's drawn over the plan while it's edited: the selection, its handles and lengths, and a
// gesture's trail.
import ../editing/editor { Editor }
import ../editing/edits { snapped_point }
import ../editing/lengths
import ../editing/picking { shown_handles }
import ../plan/clearance { Clearance, clearance }
import ../plan/places { Point }
import ../plan/plan { Plan }
import ../plan/shape { Shape, rectangle }
import ./paths

// `letter` is the size of the map's lettering and `spacing` that of a curve's handles, in inches.
pub view Overlay(plan: Plan, editor: Editor, is_previewing: Bool, letter: F64, spacing: F64) {
  live selected = editor.selected(plan)

  for item in @selected { <Selected shape={item.shape} letter={letter}/> }
  if @selected is [only] {
    <Lengths shape={only.shape} letter={letter}/>
    for at, handle in shown_handles(only, spacing) key at {
      <Dot at={handle.at} is_faint={handle.is_new}/>
    }
  }
  if editor.pair(plan) is some((first, second))
      and clearance(first.shape, second.shape) is some(gap) {
    <Tape gap={gap}/>
  }
  if is_previewing and editor.tool is :draw(_) and plan.items.last() is some(drawn) {
    <Selected shape={drawn.shape} letter={letter}/>
    <Lengths shape={drawn.shape} letter={letter}/>
  }
  match editor.gesture {
    :boxing(from, _, _) => <path
      class="marked box"
      d={paths.outline(rectangle(from, editor.pointer else from))}
    />
    :outlining(corners) => {
      next = snapped_point(editor.pointer else corners[corners.size - 1])
      <path class="marked" d={paths.line_through(corners + [next])}/>
      for at, corner in corners key at { <Dot at={corner}/> }
    }
    else => {}
  }
}

pub view Crosshair(at: Point, letter: F64) {
  live arms = "M{-letter} 0H{letter}M0 {-letter}V{letter}"

  <g class="crosshair" transform="translate({at.x} {at.y})">
    <path d={@arms}/>
    <path d={@arms}/>
  </g>
}

pub view Marks(marks: List<Point>) {
  <path class="marked" d={paths.line_through(marks)}/>
  for at, mark in marks key at { <Dot at={mark}/> }
}

view Tape(gap: Clearance) {
  live ends = [gap.from, gap.to()].map(end => "{end.east.to_fixed(1)} {end.south.to_fixed(1)}")
  live middle = gap.from.moved(gap.heading, gap.length / 2.0)

  <g class="tape">
    <path d="M{@ends.join("L")}"/>
    <path d="M{@ends.join("L")}"/>
    <text class="length" x={@middle.east} y={@middle.south} dy="-0.7em">"{gap.inches()} in"</text>
  </g>
}

view Selected(shape: Shape, letter: F64) {
  if shape.corners is [center] {
    <circle class="marked" cx={center.x} cy={center.y} r={F64(shape.radius) + letter * 0.7}/>
  } else {
    <path class="marked" d={paths.outline(shape)}/>
  }
}

// A dot is a line with no length, so that its size can be in pixels at any zoom.
view Dot(at: Point, is_faint: Bool = false) {
  <g class="dot" class.faint={is_faint}>
    <path d="M{at.x} {at.y}h0"/>
    <path d="M{at.x} {at.y}h0"/>
  </g>
}

view Lengths(shape: Shape, letter: F64) {
  // A line's second edge is its first, backward.
  for at, (a, b) in shape.edges() if at == 0 or shape.corners.size > 2 key at {
    middle = a.halfway_to(b)
    if a.distance_to(b) > letter * 4.0 {
      <text class="length" x={middle.x} y={middle.y} dy="-0.7em">
        {lengths.to_text(a.inches_to(b))}
      </text>
    }
  }
}
