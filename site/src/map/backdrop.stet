// The picture that's traced. It has an <svg> of its own under the map's, so that the browser
// needn't paint it again while something is dragged over it.
import ../plan/picture { Picture }
import ../plan/plan { Plan }

pub view Backdrop(plan: Plan, picture: Picture, file: File, view_box: Text, opacity: F64) {
  <svg id="backdrop" aria-hidden="true" viewBox={view_box}>
    <rect class="pavement" width={plan.width * 12} height={plan.depth * 12}/>
    // This cuts the picture off at the site's edges, which is as far as the pointer goes.
    <svg width={plan.width * 12} height={plan.depth * 12} opacity={opacity}>
      <foreignObject
        transform="translate({picture.left} {picture.top}) scale({picture.inches_a_pixel()})"
        width={picture.columns}
        height={picture.rows}
      >
        <img file={file} alt=""/>
      </foreignObject>
    </svg>
  </svg>
}
