// The routes for looking at shapes, and for parking and releasing them.
import error
import json { Json }
import server/http { Request, Response }
import server/saved_state { Tx }
import server/verbs { Verbs }
import ./access { Coordinator, Volunteer }
import ./host { Domain }
import ./paging { Listing, PageSize }
import ./state { Shape, State, database }
import ./trap

pub fn add_routes(edit router: http.Router<Text>) {
  router.read("GET /sites/:domain/shapes", list)
  router.write("POST /shapes/:id/park", park)
  router.write("POST /shapes/:id/release", release)
}

// `waiting` counts its addresses that are in line, whether or not that's parked.
data ShapeView {
  id: Text,
  pattern: Text,
  status: trap.Status,
  parked_for: trap.Reason?,
  repeats: Int,
  fetched: Int,
  waiting: Int,
}

ShapeView is Json { writes_null = true }

fn view_of(id: Str, shape: Shape) -> ShapeView {
  ShapeView {
    id,
    pattern: shape.pattern,
    status: shape.watch.status,
    parked_for: shape.watch.parked_for,
    repeats: shape.watch.repeats,
    fetched: shape.watch.fetched,
    waiting: shape.waiting,
  }
}

data ShapeQuery is http.Query {
  status: trap.Status? = none,
  from: Text = "",
  limit: PageSize = 100,
}

// Within each status the longest line comes first, since that's where a trap is likeliest.
fn list(_: Volunteer, request: Request, domain: Domain, query: ShapeQuery) -> Listing<ShapeView> {
  database.read(request, state => {
    _ = error.found(state.sites.get(domain.name))
    all = state.shapes.all_by(it => it.size)
    wanted = if query.status is some(status) {
      all.under((domain.name, status.name))
    } else {
      all.under(domain.name)
    }

    page = wanted.page(query.from, query.limit, (id, shape) => view_of(id, shape))
    Listing { items: page.items, next: page.next }
  })
}

fn park(by: Coordinator, request: Request, id: Str) -> Response {
  database.write(request, by, (state, tx) => judge(edit state, tx, id, :parked))
}

fn release(by: Coordinator, request: Request, id: Str) -> Response {
  database.write(request, by, (state, tx) => judge(edit state, tx, id, :released))
}

fn judge(edit state: State, tx: Tx, id: Str, status: trap.Status) -> Response {
  access.check_coordinator(tx)
  _ = error.found(state.shapes.get(id))
  state.set_shape_status(id, status)
  http.json_of(200, view_of(id, state.stored_shape(id)))
}
