// The lifts in the order of erection, which is changed here.
import extra/sortable { Sortable }
import ../rules/edits
import ../rules/schedule { Step }
import ../rules/status { Status }
import ../state/playback
import ../state/selection
import ../state/work
import ./words

pub view OrderList() {
  var ticked = Set<Int>()

  live steps = work.schedule.steps()
  live order = work.saved.girders.map(it => it.id)

  // Otherwise a tick could join the next move unnoticed, or pass to a new girder with the same id.
  task untick {
    restart on @order

    @ticked.clear()
  }

  fn tick(id: Int, is_ticked: Bool) {
    _ = if is_ticked { @ticked.add(id) } else { @ticked.swap_remove(id) }
  }

  // A ticked girder takes the other ticked ones with it.
  fn drop(move: sortable.Move<Int>) {
    ids = if @ticked.has(move.id) { copy @ticked } else { Set.of([move.id]) }
    above = @order.filter(id => id != move.id)[..move.to.index].count(id => not ids.has(id))
    work.change(it => edits.reorder(edit it, ids, above + 1))
  }

  fn move_ticked(step: Int) {
    first = @order.first_where(id => @ticked.has(id)) else return
    work.change(it => edits.reorder(edit it, @ticked, step))
    @ticked.clear()
    Window.focus("tick-{first}")
  }

  <div class="order">
    <MoveForm count={@order.count(id => @ticked.has(id))} on.move={move_ticked(value)}/>
    <Sortable
      items={@steps}
      id={step => step.girder.id}
      name={step => step.girder.name}
      label="Erection order"
      on.move={drop(value)}
    >
      view row(step) {
        <input
          type="checkbox"
          id="tick-{step.girder.id}"
          aria-label="Tick {step.girder.name}"
          checked={@ticked.has(step.girder.id)}
          on.change={tick(step.girder.id, checked)}
        />
        <StepRow step={step}/>
      }
    </Sortable>
  </div>
}

// It offers only the steps that leave room for all `count` girders.
view MoveForm(count: Int, on.move: Int) {
  var wanted = 1

  live last = work.saved.girders.size - count + 1
  live step = min(@wanted, @last)

  <form on.submit={on.move(@step)}>
    if count == 0 {
      <span class="muted">"Drag a girder by its handle, or tick those to move."</span>
    } else {
      <label>
        "Put {count.with_noun("girder")} at"
        <select aria-label="New step" value={@step} on.change={@wanted = value}>
          for first in 1..=@last {
            <option value={first}>
              if count == 1 { "step {first}" } else { "steps {first} to {first + count - 1}" }
            </option>
          }
        </select>
      </label>
      <button class="small">"Move"</button>
    }
  </form>
}

view StepRow(step: Step) {
  <button
    class="plain step"
    aria-current={playback.attempt?.lift.girder.id == step.girder.id}
    on.mousedown={await selection.press_row(:girder(step.girder.id), event)}
    on.click={selection.pick(:girder(step.girder.id))}
  >
    <span class="number muted">{step.number}</span>
    <b>{step.girder.name}</b>
    if step.set is some(attempt) {
      <span class="from {words.tone(attempt.position)}">
        "{attempt.position.name}, off {attempt.lift.truck.name}"
      </span>
      <span class="setup muted">
        if step.begins_setup is some(setup) { "Setup {setup}" }
      </span>
      <span class="usage {Status.of(attempt.lift).name}">
        {words.percent(attempt.lift.rating.usage())}
      </span>
    } else {
      <span class="unliftable">"Unliftable"</span>
    }
  </button>
}
