// One request, as its researcher and the operators see it.
import icons { Icon }
import locale
import ../../src/requests { ShownRequest }
import ./layout { Shell }
import ./paths
import ./stages { StageBadge }

view RequestScreen(id: Text) at "/requests/{id}" in Shell {
  live shown = await Server.requests.one(id)
  live name = paths.name_of(@shown.details.folder)

  <title>{@name}</title>
  <header class="request-header">
    <hgroup>
      <div class="row"><h1>{@name}</h1><StageBadge stage={@shown.summary.stage}/></div>
      <p class="path">{@shown.details.folder}</p>
    </hgroup>
    if @shown.is_mine {
      <a class="button" href="/requests/{id}/edit"><Icon name={icons.pencil}/>"Correct"</a>
    }
  </header>
  <Facts shown={@shown}/>
}

view Facts(shown: ShownRequest) {
  <dl class="facts">
    <div><dt>"Asked by"</dt><dd>{shown.summary.researcher}</dd></div>
    <div><dt>"Storage area"</dt><dd>{shown.summary.area}</dd></div>
    <div><dt>"Last changed"</dt><dd>{locale.date(shown.details.last_changed)}</dd></div>
    <div><dt>"Damage noticed"</dt><dd>{locale.date(shown.details.noticed)}</dd></div>
  </dl>
  if not shown.details.story.is_blank() { <p class="prose">{shown.details.story}</p> }
}
