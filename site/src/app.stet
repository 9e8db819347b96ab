import site
import ./views/plan_screen { PlanScreen }

const config = site.Config { base: "./" }

view Page() {
  <main style.height="100dvh"><PlanScreen/></main>
}
