// Keeps a feed in a folder of its own.
import file_trees
import io
import system
import ./gtfs { Feed, Table }

// Why a folder mustn't be replaced.
pub type Refusal = holds_input(Text) | holds_other_file(Text) | unnamed

pub fn Refusal.describe(self) -> Text {
  match self {
    :holds_input(path) => "--out would replace the input {path}"
    :holds_other_file(name) =>
      "--out holds {name}, which isn't one of the tables, so it wasn't replaced"
    :unnamed =>
      "--out can't end in \".\" or \"..\": name the folder from outside it, in the folder above"
  }
}

// Refuses a folder that would take an input with it when it's replaced.
pub fn check_spares(folder: Path, input: Path) {
  is_inside = io.is_within(input, folder) catch e {
    // A path such as feed/. can't even be compared while feed is missing.
    check_is_named(folder)
    fail e
  }

  if is_inside { fail Refusal.holds_input("{input}") }
}

// The new folder takes the old one's place in one step, so a planner never finds a mix of the two.
pub fn save(folder: Path, feed: Feed) {
  claim never uses files except [
    files.read,
    file_trees.save_tree_with,
    file_trees.TreeWriter.add_file,
  ]
  claim before file_trees.save_tree_with(replaced, _, _) {
    replaced == folder and check_holds_only_tables(replaced) returned _
  }

  // It succeeds only if the new folder has taken its place, with as many files as there are tables.
  claim if succeeds {
    file_trees.save_tree_with returned _ and file_trees.TreeWriter.add_file.calls.size == feed.size
  }

  check_holds_only_tables(folder)
  check_is_named(folder)
  options = system.TreeOptions {
    max_total_bytes: Size.largest(),
    mode: 0o666,
    allow_empty_target: true,
    replace_target: true,
  }

  file_trees.save_tree_with(folder, options, tree => {
    for kind, text in feed { tree.add_file(kind.file_name(), fill: add => add(text)) }
  })
}

// A folder can only be replaced by its name in the one above, and a path that ends in . or .. has
// none.
fn check_is_named(folder: Path) {
  if folder.name() is none { fail Refusal.unnamed }
}

fn check_holds_only_tables(folder: Path) {
  // It passes only if the folder is missing, or each thing in it is a file with a table's name.
  claim if succeeds {
    io.list(folder) failed io.Error { reason: :missing, .. } or any io.list(listed) returned found {
      listed == folder and every entry in found {
        entry.stat.kind is :file and any kind: Table { entry.name == kind.file_name() }
      }
    }
  }

  entries = io.list(folder) catch io.Error { reason: :missing, .. } { return }
  for entry in entries {
    is_table = entry.stat.kind is :file and Table.all.any(kind => kind.file_name() == entry.name)
    if not is_table { fail Refusal.holds_other_file("{entry.name}") }
  }
}

// The tables are read through one open folder, so they all come from the same save.
pub fn load(path: Path) -> Feed {
  folder = io.Folder.open_to_read(path)
  var feed = Feed()
  for kind in Table.all { feed[kind] = folder.read_text(kind.file_name()) }
  feed
}
