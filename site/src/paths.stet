// How a folder's path is drawn, and what it says about the folder.
import browser
import unicode
import ../../src/areas { ListedArea }

// Draws a path as it was typed. Each part is set apart from the rest, or a Hebrew one would take
// the digits that follow it to its left. Marks in the text would do that too, but would be copied.
pub view FolderPath(path: Str) {
  // Chromium would put a plain space on the clipboard for a no-break one.
  fn copy_exactly(event: TextEvent) {
    if document.get_selection()?.to_string() != path { return }
    clipboard = browser.event_of(event.handle)?.as<ClipboardEvent>()?.clipboard_data else return
    clipboard.set_data("text/plain", path)
    event.prevent_default()
  }

  <span class="path" dir="ltr" on.copy={copy_exactly(event)}>
    for i, part in parts_of(path) key i { <bdi dir="ltr">{part}</bdi> }
  </span>
}

// Each part keeps the slash that ends it.
fn parts_of(path: Str) -> List<Text> {
  var parts = List<Text>(), part = ""
  for c in path.chars {
    part.push_char(c)
    if c is '/' | '\\' { parts.push(replace(edit part, "")) }
  }

  if not part.is_empty() { parts.push(part) }
  parts
}

pub view UnseenAlert(path: Str) {
  if not has_unseen(path) { return }
  <p class="alert warning">
    "This path has something that can't be seen, such as a tab, a change of direction or a space at one end. It may be drawn misleadingly, so copy it, and don't retype it."
  </p>
}

fn has_unseen(path: Str) -> Bool {
  path.starts_with(" ") or path.ends_with(" ") or path.chars.any(c => {
    // Unicode counts the last three as symbols, but they're drawn as blanks.
    not unicode.is_printable(c)
      or unicode.is_default_ignorable(c)
      or c is '\u{2800}' | '\u{fffc}' | '\u{1d159}'
  })
}

// A name stays on one line, so that nobody can stretch a table's row with line breaks.
pub view FolderName(path: Str) {
  <bdi class="folder-name" dir="ltr">{name_of(path).replace("\n", " ")}</bdi>
}

// Returns the folder's own name, which is the last part of its path that isn't blank.
pub fn name_of(path: Str) -> Text {
  parts = path.replace("\\", "/").split('/').list().map(part => Text(part))
  parts.last_where(part => not part.is_blank()) else path
}

// Returns the area whose root has the most of this path.
pub fn area_of(path: Str, listed: [ListedArea]) -> ListedArea? {
  holding = listed.filter(area => is_under(path, area.details.root))
  holding.max_by(area => area.details.root.size)
}

fn is_under(path: Str, root: Str) -> Bool {
  not root.is_blank() and with_last_slash(path).starts_with(with_last_slash(root))
}

fn with_last_slash(path: Str) -> Text {
  plain = path.trim().replace("\\", "/")
  if plain.ends_with("/") { plain } else { "{plain}/" }
}

expect ["/home/ann/thesis/", `P:\lab\run 7`, "notes", "/"].map(path => name_of(path))
  == ["thesis", "run 7", "notes", "/"]

expect name_of("/home/ann/ run  7 / ") == " run  7 "

expect has_unseen(
  "/a{each("\n", "\u{a0}", "\u{ad}", "\u{200b}", "\u{2069}", "\u{2800}", "\u{3164}")}b"
)

expect not has_unseen(each("/home/zoë/e\u{301}", "/论文/🗂", `P:\lab \ run  7`))

expect is_under("/home/ann", each("/home", "/home/", "/home/ann", "/"))
expect not is_under("/homework/ann", each("/home", ""))
