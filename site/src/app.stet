import ./labor/estimate { estimate }
import ./map/drawing { Drawing }
import ./plan/starters

var plan = starters.sample()

view Page() {
  <main>
    <svg
      viewBox="0 0 {@plan.width * 12} {@plan.depth * 12}"
      font-size="32"
      role="img"
      aria-label="Site plan"
    >
      <Drawing plan={@plan} estimate={estimate(@plan)}/>
    </svg>
  </main>
}
