// The picture of a plan, in inches. Its colors are in drawing.css.
import ../labor/estimate { Estimate }
import ../plan/item { Item, Kind }
import ../plan/places { Point }
import ../plan/plan { Plan }
import ./paths

pub view Drawing(plan: Plan, estimate: Estimate) {
  <defs>
    <clipPath id="site"><rect width={plan.width * 12} height={plan.depth * 12}/></clipPath>
    <Textures/>
  </defs>
  <rect class="site" width={plan.width * 12} height={plan.depth * 12}/>
  <g clip-path="url(#site)">
    <rect fill="url(#grid)" width={plan.width * 12} height={plan.depth * 12}/>
    <Grass plan={plan} estimate={estimate}/>
    <path class="taken" d={paths.fill(estimate.ground.obstacles)}/>
    // The kinds are listed from the ground up, so a tree shows above its bed.
    for kind in Kind.all {
      for item in plan.items if item.kind == kind { <Thing item={item}/> }
    }
  </g>
  for item in plan.items if item.kind is :bank | :building | :pond { <Caption item={item}/> }
}

view Textures() {
  <pattern id="grid" width="120" height="120" patternUnits="userSpaceOnUse">
    <path class="grid-line" d="M0 120V0H120"/>
  </pattern>
  <pattern
    id="hatching"
    width="18"
    height="18"
    patternUnits="userSpaceOnUse"
    patternTransform="rotate(45)"
  >
    <rect class="hatch" width="2.5" height="18"/>
  </pattern>
  <pattern id="mulch" width="26" height="22" patternUnits="userSpaceOnUse">
    <rect class="soil" width="26" height="22"/>
    <path class="chips" d="M3 4l5 2M16 3l-2 5M20 15l4 -2M7 15l3 4"/>
  </pattern>
}

// Each mower's grass has its color, in stripes as wide as its deck.
view Grass(plan: Plan, estimate: Estimate) {
  for at, share in estimate.shares.by_mower key at {
    width = plan.mowers.get(at)?.width else continue
    <g class="mower-{at}">
      <pattern id="stripes-{at}" width={2 * width} height="120" patternUnits="userSpaceOnUse">
        <rect class="turf" width={2 * width} height="120"/>
        <rect class="stripe" width={width} height="120"/>
      </pattern>
      <path class="share" fill="url(#stripes-{at})" d={paths.fill(share)}/>
    </g>
  }
  <path class="share turf by-hand" d={paths.fill(estimate.shares.by_hand)}/>
}

view Thing(item: Item) {
  live outline = paths.outline(item.shape)
  live thickness = 2 * item.shape.radius

  <g class="thing {item.kind.name}">
    match item.kind {
      :lawn | :paving => {}
      :bank => <path
        fill="url(#hatching)"
        stroke="url(#hatching)"
        d={@outline}
        stroke-width={@thickness}
      />
      :bed => <path fill="url(#mulch)" stroke="url(#mulch)" d={@outline} stroke-width={@thickness}/>
      :trailer => <Trailer at={item.shape.corners[0]}/>
      :tree | :post | :sign => {
        <path
          class="halo"
          d={@outline}
          stroke-width={@thickness + if item.kind is :tree { 60 } else { 16 }}
        />
        <path class="body" d={@outline} stroke-width={@thickness}/>
      }
      :building | :pond | :fence => <path class="body" d={@outline} stroke-width={@thickness}/>
    }
  </g>
}

view Trailer(at: Point) {
  <g transform="translate({at.x} {at.y})">
    <path class="running-gear" d="M-14 -40h36M-14 40h36M-54 -18L-84 0L-54 18"/>
    <rect class="body" x="-54" y="-36" width="108" height="72" rx="8"/>
    <path class="arrow" d="M-24 0H24M6 -18L24 0L6 18"/>
  </g>
}

// A bank's slope goes near its top edge, since its middle may be under something else.
view Caption(item: Item) {
  live corners = item.shape.corners
  live x = @corners.sum(corner => corner.x) / @corners.size
  live y = @corners.sum(corner => corner.y) / @corners.size

  if item.kind is not :bank {
    <text class="caption" x={@x} y={@y}>{item.name}</text>
  } else {
    rim = item.shape.bounds().top - item.shape.radius + 54
    <text class="caption slope" x={@x} y={if item.shape.radius >= 54 { rim } else { @y }}>
      "{item.slope}°"
    </text>
  }
}
