// The quickest of the cases in slow/full_server.stet, which fills memory with the fewest seasons.
import ./largest_season { longest_names }
import ./making_room { check_making_room }

fn main() { _ = check_making_room("128M", longest_names()) }
