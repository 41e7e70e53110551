// A short check that the built server saves a month, and stops cleanly.
import exec
import unix
import ./built { Summary }

fn main() {
  var server = built.start()
  ann = built.join("ann")
  exercise = built.create_flood(ann)
  resolved = built.resolve(ann, exercise, 1)
  if resolved.month != 2 { panic("the month wasn't resolved") }

  // The month is really on the disk.
  _ = exec.stop(server, :kill, 0s)
  server = built.start()
  if ann.get_json<Summary>(exercise) != resolved { panic("the month is lost") }

  // On Windows, :term is a kill.
  stopped = exec.stop(server, :term, 10s)
  if stopped is not :exited(0) and Process.system() is not :windows {
    panic("the server didn't stop cleanly")
  }
}
