// The button that marks all the due backups erased, and its dialog.
import calls { Seen }
import widgets/dialog
import ../../src/due { DueList }
import ./warnings { warning_words }

// The dialog stays open if the tab empties behind it, so that going ahead is refused in words.
pub view MarkAllErased(is_offered: Bool) {
  var counted: DueList? = none

  action go_ahead(list: DueList) {
    skip if running

    @counted = none

    // allow(unchecked-edit): it's fetched as the dialog opens, so no refresh can change it
    await Server.due.mark_erased(Seen.of(list.facts))
  }

  if is_offered {
    <div class="mark-all">
      <button disabled={go_ahead.running} on.click={@counted = await Server.due.list()}>
        "Mark all erased"
      </button>
    </div>
  }
  if @counted is some(list) {
    <DueDialog list={list} on.accept={go_ahead(list)} on.close={@counted = none}/>
  }
}

view DueDialog(list: DueList, on.accept, on.close) {
  (count, left_out) = (list.labels.size, list.left_out_labels.size)
  warning =
    warning_words(list.facts.warning, if count == 1 { "It's" } else { "They're" }, list.today)

  <dialog.AlertDialog aria-label="Mark all erased" on.close={on.close()}>
    <h2>
      if count == 0 {
        "There's none that you can mark erased"
      } else {
        "Mark {count.with_noun("backup", "backups")} erased?"
      }
    </h2>
    if count > 0 { <div><Labels labels={list.labels}/></div> }
    if warning is some(words) { <p class="alert warning">{words}</p> }
    if left_out > 0 {
      <div>
        <p>
          "Left out, because another operator has reserved "
          if left_out == 1 { "it:" } else { "each:" }
        </p>
        <Labels labels={list.left_out_labels}/>
      </div>
    }
    <footer>
      <button autofocus on.click={on.close()}>"Cancel"</button>
      if count > 0 {
        <button class="danger" on.click={on.accept()}>
          if count == 1 { "Mark it erased" } else { "Mark them erased" }
        </button>
      }
    </footer>
  </dialog.AlertDialog>
}

const most_labels = 10

view Labels(labels: List<Text>) {
  <ul class="labels">
    for i, label in labels[..min(labels.size, most_labels)] key i { <li>{label}</li> }
  </ul>
  if labels.size > most_labels {
    <p>"and {(labels.size - most_labels).with_commas()} more"</p>
  }
}
