// The panel at the top of a request, which says where it stands and asks its researcher to confirm
// the result.
import calls
import locale
import widgets/dialog
import ../../src/requests { ShownRequest }
import ../../src/results
import ./deadlines { short_date }
import ./reason_dialogs { TurnDownDialog }
import ./stages { OtherProspects, prospects, stage_tone }

pub view NextStep(shown: ShownRequest) {
  live decision = calls.deciding_on(shown.situation)
  var is_turning_down = false

  action accept_loss() {
    skip if running

    detail = "The desk will stop looking. You can reopen the request later."
    if await dialog.confirm("Accept that the folder is lost?", detail: detail, accept: "Accept") {
      await Server.results.accept_loss(@decision.seen)
    }
  }

  <section class="next-step tone-{stage_tone(shown.summary.stage)}">
    <h2>{headline(shown)}</h2>
    if shown.situation.offer is some(offer) {
      <p>
        "It was restored from {offer.label}, as it was on {short_date(offer.taken_on, shown.today)}."
      </p>
      <p class="prose note">{offer.note}</p>
      <OtherProspects request={shown.summary} today={shown.today}/>
    } else if shown.summary.last_chance is not none {
      <p>{prospects(shown.summary, shown.today)}</p>
    } else if shown.summary.stage is :nothing_left {
      <p>"The request stays open, in case a backup that fits is listed later."</p>
    }
    <div class="row">
      if shown.may.has(:confirm) {
        <button class="primary" on.click={await Server.results.confirm(@decision.seen)}>
          "Yes, that's my folder"
        </button>
        <button on.click={@is_turning_down = true}>"No, keep looking"</button>
      }
      if shown.may.has(:accept_loss) {
        <button on.click={accept_loss()}>"Accept the loss"</button>
      }
      if shown.may.has(:reopen) {
        <button on.click={await Server.results.reopen(@decision.seen)}>"Reopen"</button>
      }
    </div>
  </section>
  if @is_turning_down {
    <TurnDownDialog situation={shown.situation} on.close={@is_turning_down = false}/>
  }
}

fn headline(shown: ShownRequest) -> Text {
  summary = shown.summary
  match summary.stage {
    :queued => "Waiting for an operator"
    :in_progress => "Being tried by {locale.list(summary.operators)}"
    :to_confirm if shown.is_mine => "Please check this copy. Is it what you lost?"
    :to_confirm => "Waiting for {summary.researcher} to check the copy"
    :nothing_left => "There's nothing left to try"
    :recovered => "The folder is back"
    :lost => "No good copy was found"
    :closed => "This request was closed without a result"
  }
}
