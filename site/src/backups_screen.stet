// The operators' list of backups.
import fields
import icons { Icon }
import time { Date }
import extra/data_table
import widgets/tabs
import ../../src/backups { ListedBackup, Need }
import ./backup_actions { BackupActions }
import ./backup_forms { NewBackupDialog }
import ./backup_labels { Reserved }
import ./deadlines { Deadline, short_date }
import ./due_dialog { MarkAllErased }
import ./layout { Shell }
import ./paths { FolderName }

table Tab | title: Str        | default_sort: Str | when_empty: Str {
  kept    | "On the shelf"    | "erases_on"       | "No backups are listed yet."
  due     | "Due for erasure" | "erases_on"       | "No backup has reached its erase date."
  erased  | "Erased"          | "-erases_on"      | "No backup has been marked erased."
}

// `shelf` is the tab that's open. It has that name in people's bookmarks, as in /backups?shelf=due.
view BackupsScreen(edit shelf: Tab = :kept) at "/backups" in Shell {
  live list = await Server.backups.list(@shelf is :erased)

  // The last tab's list stays until this one's has come, which on a bad network can be long.
  live is_loaded = @list.is_erased == (@shelf is :erased)
  live shown = @list.backups.filter(backup => {
    @shelf is not :due or backup.facts.details.erases_on <= @list.today
  })

  var is_adding = false

  <title>"Backups"</title>
  <header>
    <hgroup>
      <h1>"Backups"</h1>
      <p>
        "A backup counts through its erase date. After that it's presumed gone, unless it's reserved."
      </p>
    </hgroup>
    <button class="primary" on.click={@is_adding = true}>
      <Icon name={icons.plus}/>
      "List a backup"
    </button>
  </header>
  <tabs.Tabs
    id="backup-tabs"
    aria-label="Backups"
    items={Tab.all}
    selected={@shelf}
    on.select={@shelf = value}
  >
    view label(choice) { {choice.title} }
  </tabs.Tabs>
  <tabs.Panel id="backup-tabs">
    <MarkAllErased is_offered={@is_loaded and @shelf is :due and not @shown.is_empty()}/>
    if @is_loaded {
      <BackupTable
        key={@shelf}
        tab={@shelf}
        listed={@shown}
        folders={@list.folders}
        today={@list.today}
      />
    } else {
      <p class="empty" role="status">"Waiting for this tab's backups…"</p>
    }
  </tabs.Panel>
  if @is_adding {
    <NewBackupDialog today={@list.today} on.close={@is_adding = false}/>
  }
}

// What the table sorts and searches by. For an erased backup, `erases_on` is when it was marked.
data Line { id: Text, label: Text, location: Text, areas: Text, taken_on: Date, erases_on: Date }

Line is fields.Fields

fn Line.new(backup: ListedBackup) -> Line {
  details = backup.facts.details
  Line {
    id: backup.facts.id,
    label: details.label,
    location: details.location,
    areas: backup.area_names.join(", "),
    taken_on: details.taken_on,
    erases_on: backup.erased_on else details.erases_on,
  }
}

view BackupTable(tab: Tab, listed: List<ListedBackup>, folders: Map<Text, Text>, today: Date) {
  live by_id = Map.of(listed, backup => (backup.facts.id, backup))
  live columns = [
    data_table.column("label", "Backup", also_shows: ["location"]),
    data_table.column("areas", "Covers", cell_class: "wrap"),
    data_table.column("taken_on", "Taken"),
    data_table.column("erases_on", if tab is :erased { "Erased" } else { "Erase date" }),
    data_table.column("needs", "Needed for", hidden: tab is :erased, has_data: false),
    data_table.actions_column("Actions"),
  ]
  live table = data_table.table(
    listed.map(backup => Line(backup)),
    line => line.id,
    @columns,
    default_sort: tab.default_sort,
  )

  <data_table.DataTable table={@table} label={tab.title} empty={tab.when_empty}>
    view cell(line, field) {
      backup = @by_id.get(line.id) else return
      match field {
        "label" => <span class="two-lines">
          <strong>{line.label}</strong><small>{line.location}</small>
        </span>
        "taken_on" => "{short_date(line.taken_on, today)}"
        "erases_on" => <EraseDate backup={backup} today={today}/>
        "needs" => <Needs needs={backup.needed_by} folders={folders}/>
        "actions" => <BackupActions backup={backup} today={today}/>
        else => "{@table.cell_text(line, field)}"
      }
    }
  </data_table.DataTable>
}

view EraseDate(backup: ListedBackup, today: Date) {
  if backup.erased_on is some(day) and backup.erased_by is some(name) {
    <span class="two-lines"><span>{short_date(day, today)}</span><small>"by {name}"</small></span>
  } else {
    <Deadline day={backup.facts.details.erases_on} today={today}/>
  }
}

view Needs(needs: List<Need>, folders: Map<Text, Text>) {
  <ul class="needs">
    for need in needs {
      folder = folders.get(need.request_id) else panic("only an open request needs a backup")
      <li>
        <a href="/requests/{need.request_id}"><FolderName path={folder}/></a>
        if need.is_last { <span class="badge danger">"Last chance"</span> }
        if need.reserved_by is some(name) { <Reserved by={name}/> }
      </li>
    }
  </ul>
}
