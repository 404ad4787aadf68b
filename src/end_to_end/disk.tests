// What a person might do with the files on the simulated machine.
import io
import server/scenarios { main_host, read_file }

pub fn text_of(path: Str) -> Text { read_file(path) else panic("there's no such file") }

pub fn move(from: Path, to: Path) {
  main_host().run_function(() => io.rename_new(from, to) catch _ { panic("it can be moved") })
}
