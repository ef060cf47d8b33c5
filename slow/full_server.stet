// Makes room on full servers of several kinds, and on ones that are over their limit. Run it in an
// empty folder, with PROGRAM set to the server that `stet build` writes, a free port in PORT, and
// its http address in URL. A development build won't do, since any write in one can take more
// memory than a server that's over its limit allows a request.
import io
import system { Setting }
import /test/largest_season { longest_names, squad_count }
import /test/making_room { check_making_room, check_recovery }

fn check_server(memory: Setting, less_memory: Setting, squad_names: List<Text>) {
  var school = check_making_room(memory, squad_names)
  check_recovery(edit school, memory, less_memory)
  io.remove_tree("data")
}

fn main() {
  check_server("128M", "104M", List.filled_by(squad_count, i => "Squad {i}"))
  check_server("128M", "104M", longest_names())
  check_server("256M", "220M", longest_names())
}
