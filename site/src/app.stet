import site
import ./state/work
import ./views/lift_list { LiftList }
import ./views/words

const config = site.Config { base: "./" }

view Page() {
  <main class="flow narrow">
    <h2 class="verdict">{words.verdict(work.plan)}</h2>
    <LiftList/>
  </main>
}
