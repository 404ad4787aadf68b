// Follows the links that stay inside the case folder.
part of case_folder

const max_links = 40  // Linux takes more than this for a circle of links.

// Where a name leads, since an io.Folder follows no link. It fails if that's outside the folder.
fn CaseFolder.follow_links(self, name: Str) -> Text {
  var reached = List<Text>(), ahead: List<Text> = [name], links = 0
  while ahead.pop() is some(step) {
    if step is "" | "." { continue }
    if step == ".." {
      _ = reached.pop() else fail @top.error(name, :denied)
      continue
    }

    reached.push(step)
    here = reached.join("/")
    if @top.stat(here)?.kind != :link { continue }

    links += 1
    if links > max_links { fail @top.error(name, :invalid) }
    target = system.decode_file_name(file_details.link_target_in(@top, here))
    steps = if target.starts_with("/") {
      reached.clear()
      target.strip_prefix("{@real_path}/") else fail @top.error(name, :denied)
    } else {
      _ = reached.pop()
      target[..]
    }

    ahead += steps.split('/').map(next => "{next}").reversed()
  }

  reached.join("/")
}
