// Saves the map's three files in place of the last map's.
//
// The order matters. A run that's refused has to leave the last map as it was, and a crash mustn't
// leave one map's file beside another's picture. So under the folder's lock:
// 1. map.dxf, if there are lines, and then map.png are written under hidden names.
// 2. If nothing is in the way, the last map.dxf and map.pgw are removed.
// 3. map.png gets its name, then map.pgw is saved, and then map.dxf gets its name.
import file_changes
import file_details
import io
import ./lines { Totals }
import ./relief { Interval }
import ./terrain { Terrain }

// Runs take turns. It saves lines if there's a `terrain`, and then returns their totals.
pub fn save_map(
  folder: Path,
  png: [u8],
  world_file: Str,
  terrain: Terrain?,
  interval: Interval,
) -> Totals? {
  _lock = io.lock("{folder}/")
  kept = terrain else {
    replace_picture(folder, png, world_file)
    return none
  }

  // The lines are written first, so that the last map stays if there's no room for them, but they
  // only get their name once their picture is in place. `inside` refuses a link, whose target would
  // be saved after the link itself had been removed.
  path = folder.inside("map.dxf") else panic("it's a plain name")
  var totals: Totals? = none
  file_changes.save_by_writer(path, (edit writer) => {
    totals = lines.write(
      kept.area,
      interval,
      folder,
      (y, edit row) => kept.read_row(y, interval, edit row),
      bytes => writer.add(bytes),
    )

    writer.sync()
    replace_picture(folder, png, world_file)
  })

  totals
}

// Nothing is removed until the picture is written, and nothing is in the way. It only gets its name
// after that, so a crash can't leave it with another map's lines or place.
fn replace_picture(folder: Path, png: [u8], world_file: Str) {
  outdated: List<Path> = ["{folder}/map.dxf", "{folder}/map.pgw"]
  file_changes.save_by_writer("{folder}/map.png", (edit writer) => {
    writer.add(png)
    writer.sync()
    for path in outdated { check_removable(path) }
    for path in outdated { io.remove(path) }
  })

  io.save("{folder}/map.pgw", world_file)
}

fn check_removable(path: Path) {
  found = file_details.metadata(path, follow: false) else return
  if found.kind == :folder and not io.list_names(path).is_empty() {
    fail io.error(path, :not_empty)
  }
}
