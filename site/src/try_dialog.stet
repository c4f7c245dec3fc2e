// The dialog in which an operator records a try.
import calls
import widgets/dialog
import ../../src/findings { ShownBackup }
import ../../src/requests { ShownRequest }
import ../../src/rows { Outcome }
import ../../src/tries
import ./paths { FolderPath, UnseenAlert }
import ./try_words { outcome_label, outcome_meaning }

pub view TryDialog(shown: ShownRequest, backup: ShownBackup, on.close) {
  live looked_for = calls.deciding_on(shown.details)

  <dialog.AlertDialog aria-label="Record a try" on.close={on.close()}>
    <form
      key={backup.id}
      on.submit={
        await Server.tries.record(shown.summary.id, backup.id, @looked_for.seen, form)
        on.close()
      }
    >
      <hgroup>
        <h2>"What was in {backup.label}?"</h2>
        <p><FolderPath path={shown.details.folder}/></p>
      </hgroup>
      <UnseenAlert path={shown.details.folder}/>
      <fieldset class="outcomes" aria-label="Outcome">
        for outcome in [Outcome.good, :spoiled, :unreadable, :missing] {
          <label>
            <input
              type="radio"
              name="outcome"
              value={outcome}
              aria-label={outcome_label(outcome)}
              required
            />
            <span class="two-lines">
              <strong>{outcome_label(outcome)}</strong>
              <small>{outcome_meaning(outcome)}</small>
            </span>
          </label>
        }
      </fieldset>
      <div class="field">
        <label>"Note for the researcher" <textarea name="note" rows="2"></textarea></label>
        <small>"For a good copy, say where you've put it."</small>
      </div>
      <footer>
        <button type="button" on.click={on.close()}>"Cancel"</button>
        <button class="primary">"Record"</button>
      </footer>
    </form>
  </dialog.AlertDialog>
}
