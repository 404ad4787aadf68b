// What a person might do with the files on the simulated machine.
import io
import server/scenarios { main_host, read_file }

// What a caseworker might call a file of their own.
pub table OwnFile | file_name: Str {
  notes           | "notes.txt"
  hidden          | ".bundle.txt.swp"
  look_alike      | "bundle.txt copy"
}

pub fn text_of(path: Str) -> Text { read_file(path) else panic("there's no such file") }

// The name of everything in a folder, at any depth.
pub fn all_names(folder: Str = "case") -> List<Text> {
  entries = main_host().run_function(() => {
    io.walk("./{folder}", _ => true) catch _ { panic("it can be listed") }
  })

  entries.map(entry => entry.name)
}

pub fn move(from: Path, to: Path) {
  main_host().run_function(() => io.rename_new(from, to) catch _ { panic("it can be moved") })
}
