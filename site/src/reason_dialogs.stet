// The dialogs that ask why, before a copy is turned down or a request is closed.
import calls
import widgets/dialog
import ../../src/results
import ../../src/rows { Complaint }
import ../../src/summaries { Situation }
import ./try_words { complaint_choice }

pub view TurnDownDialog(situation: Situation, on.close) {
  live decision = calls.deciding_on(situation)

  <dialog.AlertDialog aria-label="Keep looking" on.close={on.close()}>
    <form
      on.submit={
        await Server.results.turn_down(@decision.seen, form)
        on.close()
      }
    >
      <h2>"Keep looking"</h2>
      <p>"Your request goes back in the queue, with any candidates that are left."</p>
      <fieldset class="outcomes" aria-label="The kind of problem">
        for complaint in Complaint.all {
          <label>
            <input type="radio" name="complaint" value={complaint} required/>
            {complaint_choice(complaint)}
          </label>
        }
      </fieldset>
      <ReasonFields
        label="What's wrong with this copy?"
        accept="Turn it down"
        on.cancel={on.close()}
      />
    </form>
  </dialog.AlertDialog>
}

pub view CloseDialog(situation: Situation, is_mine: Bool, on.close) {
  live decision = calls.deciding_on(situation)

  <dialog.AlertDialog aria-label="Close this request" on.close={on.close()}>
    <form
      on.submit={
        await Server.results.close(@decision.seen, form)
        on.close()
      }
    >
      <h2>"Close this request?"</h2>
      <p>"It leaves the queue, and its backups are no longer kept for it."</p>
      <ReasonFields
        label={if is_mine { "Why? (optional)" } else { "Why?" }}
        accept="Close it"
        on.cancel={on.close()}
      />
    </form>
  </dialog.AlertDialog>
}

view ReasonFields(label: Str, accept: Str, on.cancel) {
  <div class="field">
    <label>{label} <textarea name="reason" rows="3" autofocus></textarea></label>
  </div>
  <footer>
    <button type="button" on.click={on.cancel()}>"Cancel"</button>
    <button class="primary">{accept}</button>
  </footer>
}
