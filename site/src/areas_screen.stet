// The operators' list of storage areas.
import calls
import editing { Draft }
import icons { Icon }
import locale
import widgets/dialog
import ../../src/areas { Coverage, ListedArea }
import ../../src/rows { AreaDetails }
import ./layout { Empty, Field, Shell }
import ./paths { FolderPath }

view AreasScreen() at "/areas" in Shell {
  live listed = await Server.areas.coverage()
  var is_adding = false

  <title>"Storage areas"</title>
  <header>
    <hgroup>
      <h1>"Storage areas"</h1>
      <p>"A researcher picks one of these, and each backup covers one or more."</p>
    </hgroup>
    <button class="primary" on.click={@is_adding = true}>
      <Icon name={icons.plus}/>
      "Add a storage area"
    </button>
  </header>
  if @listed.is_empty() {
    <Empty title="No storage areas yet">"Nobody can ask for a folder until there's one."</Empty>
  }
  <ul class="list">
    for covered in @listed key covered.area.id { <AreaRow covered={covered}/> }
  </ul>
  if @is_adding { <NewAreaDialog on.close={@is_adding = false}/> }
}

view AreaRow(covered: Coverage) {
  live area = covered.area
  live name = @area.details.name
  live decision = calls.deciding_on(@area)
  var is_editing = false

  action remove() {
    skip if running

    if await dialog.confirm("Remove {@name}?", accept: "Remove it", is_destructive: true) {
      await Server.areas.remove(@decision.seen)
    }
  }

  <li tabindex="-1">
    <div><strong>{@name}</strong><small><FolderPath path={@area.details.root}/></small></div>
    <span class="two-lines coverage">
      if covered.newest is some(day) {
        <span>"{covered.backup_count.with_noun("backup", "backups")} on the shelf"</span>
        <small>"The newest is from {locale.date(day)}"</small>
      } else {
        <span class="warning">"No backups on the shelf"</span>
      }
    </span>
    if not covered.is_in_use {
      <button aria-label="Remove {@name}" on.click={remove()}>"Remove"</button>
    }
    <button aria-label="Edit {@name}" on.click={@is_editing = true}>"Edit"</button>
    if @is_editing {
      <EditAreaDialog area={@area} on.close={@is_editing = false}/>
    }
  </li>
}

view NewAreaDialog(on.close) {
  var draft = Draft<AreaDetails>.blank()

  <dialog.AlertDialog aria-label="New storage area" on.close={on.close()}>
    <form
      edits={edit @draft}
      key="new area"
      on.submit={
        _ = await Server.areas.add(form)
        on.close()
      }
    >
      <h2>"New storage area"</h2>
      <AreaFields area={edit @draft} on.cancel={on.close()}/>
    </form>
  </dialog.AlertDialog>
}

view EditAreaDialog(area: ListedArea, on.close) {
  var draft = Draft.of(area.details)

  <dialog.AlertDialog aria-label="Edit storage area" on.close={on.close()}>
    <form
      edits={edit @draft}
      key={area.id}
      on.submit={
        await Server.areas.update(area.id, form)
        on.close()
      }
    >
      <h2>"Edit storage area"</h2>
      <AreaFields area={edit @draft} on.cancel={on.close()}/>
    </form>
  </dialog.AlertDialog>
}

view AreaFields(edit area: Draft<AreaDetails>, on.cancel) {
  <Field label="Name" value={edit @area.name} placeholder="Home directories" required autofocus/>
  <Field
    label="Its paths begin with"
    hint="This is optional. It helps researchers to pick the right area."
    value={edit @area.root}
    placeholder="/home"
  />
  <footer>
    <button type="button" on.click={on.cancel()}>"Cancel"</button>
    <button class="primary">"Save"</button>
  </footer>
}
