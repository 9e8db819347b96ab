// How to use the page, and what it checks.
import widgets/dialog
import widgets/shortcuts
import ../state/commands

pub view Help(on.close) {
  <dialog.Dialog aria-label="How it works" style.width="38rem" on.close={on.close()}>
    <h2 tabindex="-1" autofocus>"How it works"</h2>
    <p>
      "Each girder in turn is swept from a truck to its bearings, with every earlier one in place. A lift passes if:"
    </p>
    <ul>
      <li>
        "the girder, the rigging and the hook block are within the chart's limit at every reach on the way,"
      </li>
      <li>
        "the crane's footprint is clear of banks, water, lines, the truck, and where this girder and the earlier ones land,"
      </li>
      <li>"the girder stays outside that footprint,"</li>
      <li>
        "the truck is clear of the earlier girders, and of banks, water and their setbacks (to show a causeway, trace the water around it), and"
      </li>
      <li>
        "the girder and the boom keep their distance from each line, swinging one way or the other."
      </li>
    </ul>
    <p>
      "A girder goes to the position where it uses the least of the chart, unless you choose the fewest setups. A setup is a run of lifts from one position. To change the order, choose In order, and drag a handle, or press Space and then the arrow keys on it. Ticked girders move together. On the plan, girders that come after the lift on show are dotted outlines."
    </p>
    <p>
      "Cranes and trucks drag at once. Click a girder, a bank or a line first to move it. Round handles turn and reshape things, and the arrow keys nudge by 1 ft, or 10 ft with Shift. With nothing selected, they pan."
    </p>
    <p>
      "The search for the fewest positions tries a grid of spots, so it can miss a tight one. All of this is preliminary, and each sheet lists what isn't checked."
    </p>
    <shortcuts.Sheet commands={commands.all}/>
    <footer><button on.click={on.close()}>"Done"</button></footer>
  </dialog.Dialog>
}
