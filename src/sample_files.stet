// Writes a simulated session to a folder. Nothing else in the program writes a file.
import cores
import io
import ./frame { Grid, Header }
import ./simulator

// Returns the number of frames. The folder has to be empty, so that they can't mix with real ones.
pub fn write_session(folder: Path, grid: Grid, seed: Int) -> Size {
  io.make_folders(folder)
  if not io.list_names(folder).is_empty() { fail io.error(folder, :not_empty) }

  captures = simulator.session()
  _ = cores.map(List.filled_by(captures.size, serial => serial), serial => {
    capture = captures[serial]
    file = io.create_new("{folder}/{capture.name}", none)
    file.add(Header { grid, shot: capture.shot }.encode())
    simulator.expose(grid, capture, seed, serial, row => file.add(row))
  })

  captures.size
}
