// The routes that say who keeps each depot.
import json { Json }
import server/http { Request, Response, SignedIn }
import server/verbs { Verbs }
import ./access
import ./bodies { NoBody }
import ./input { bad_input }
import ./state { database }

pub fn add_routes(edit router: http.Router<Text>) {
  router.write("PUT /exercises/:id/depots/:depot/keeper", appoint)
  router.write("DELETE /exercises/:id/depots/:depot/keeper", dismiss)
}

data Appointment is Json { name: Text }

// A new keeper takes the last one's place.
fn appoint(
  caller: SignedIn<Text>,
  request: Request,
  id: Str,
  depot: Str,
  new: Appointment,
) -> Response {
  database.write(request, caller, (state, tx) => {
    viewer = access.writer_for(state, tx, id)
    viewer.must_facilitate()
    viewer.must_find_depot(state, depot)

    // A name is only a label, so one that looks like an email address needn't be confirmed.
    member = tx.members.any_by_name(new.name) else fail bad_input("name", "nobody has that name")
    _ = state.exercises.update(id, exercise => { exercise.keepers[depot] = member.id })
    http.empty(204)
  })
}

// A keeper may also leave by themselves.
fn dismiss(caller: SignedIn<Text>, request: Request, id: Str, depot: Str, _: NoBody) -> Response {
  database.write(request, caller, (state, tx) => {
    viewer = access.writer_for(state, tx, id)
    viewer.must_find_depot(state, depot)
    if not viewer.keeps(depot) { viewer.must_facilitate() }
    _ = state.exercises.update(id, exercise => exercise.keepers.retain((kept, _) => kept != depot))
    http.empty(204)
  })
}
