// Giving a trip to another agent.
import calls
import icons { Icon }
import widgets/dialog { AlertDialog }
import widgets/toasts
import ../../src/supervision
import ../../src/trips { ShownTrip }

pub view ReassignButton(trip: ShownTrip, ...button) {
  var is_open = false
  live decision = calls.deciding_on(trip.agent_id)

  <button aria-label="Reassign {trip.plan.group}" on.click={@is_open = true} ...>
    <Icon name={icons.arrow_right_left}/>
    "Reassign"
  </button>
  if @is_open {
    <AlertDialog class="reassign" aria-label="Reassign a trip" on.close={@is_open = false}>
      <h2>"Reassign {trip.plan.group}"</h2>
      <form
        on.submit={
          await Server.supervision.reassign(trip.id, @decision.seen, form)
          @is_open = false
          toasts.show("{trip.plan.group} has a new agent.", kind: :success)
        }
      >
        <p class="muted">
          "It leaves {trip.agent}'s call list, and takes its customer and its history with it."
        </p>
        <AgentPicker current_id={trip.agent_id}/>
        <footer>
          <button type="button" on.click={@is_open = false}>"Cancel"</button>
          <button class="primary">"Hand it over"</button>
        </footer>
      </form>
    </AlertDialog>
  }
}

view AgentPicker(current_id: Str) {
  live team = Server.supervision.team()
  live others = (@team else []).filter(it => it.can_take_trips and it.id != current_id)

  <div>
    <label>
      "New agent"
      <select name="agent_id" required>
        <option value="">"Choose someone"</option>
        for colleague in @others {
          <option value={colleague.id}>
            "{colleague.name} ({colleague.open_trips.with_noun("open trip", "open trips")})"
          </option>
        }
      </select>
    </label>
  </div>
}
