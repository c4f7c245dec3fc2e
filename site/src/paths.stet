// What a folder's path says about it.
import ../../src/areas { ListedArea }

// Returns the folder's own name, which is the last part of its path.
pub fn name_of(path: Str) -> Text {
  parts = path.replace("\\", "/").split('/').list().map(part => Text(part.trim()))
  parts.last_where(part => not part.is_empty()) else path
}

// Returns the area whose root has the most of this path.
pub fn area_of(path: Str, listed: [ListedArea]) -> ListedArea? {
  holding = listed.filter(area => is_under(path, area.details.root))
  holding.max_by(area => area.details.root.size)
}

fn is_under(path: Str, root: Str) -> Bool {
  not root.is_blank() and with_last_slash(path).starts_with(with_last_slash(root))
}

fn with_last_slash(path: Str) -> Text {
  plain = path.trim().replace("\\", "/")
  if plain.ends_with("/") { plain } else { "{plain}/" }
}

expect ["/home/ann/thesis/", `P:\lab\run 7`, "notes", "/"].map(path => name_of(path))
  == ["thesis", "run 7", "notes", "/"]

expect is_under("/home/ann", each("/home", "/home/", "/home/ann", "/"))
expect not is_under("/homework/ann", each("/home", ""))
