// The route by which curators see how far the rechecks have got.
import json { Json }
import server/http { Request, Staff }
import server/verbs { Verbs }
import ./recheck_order { copies_left }
import ./state { database, State }

const max_stuck_listed = 100

pub fn add_routes(edit router: http.Router<Text>) { router.read("GET /rechecks", show) }

data StuckCopy { id: Text, paper: Text }
data Progress is Json { copies_left: Int, stuck: List<StuckCopy> }

fn show(_: Staff<Text>, request: Request) -> Progress {
  database.read(request, state => Progress {
    copies_left: copies_left(state),
    stuck: oldest_stuck(state),
  })
}

fn oldest_stuck(state: State) -> List<StuckCopy> {
  var found = List<StuckCopy>()
  for row in state.overruns.all() {
    if not row.value().is_stuck() { continue }
    found.push(StuckCopy { id: row.key(), paper: state.copy_at(row.key()).paper })
    if found.size == max_stuck_listed { break }
  }

  found
}
