// The routes for who works in which studio.
import error
import json { Json }
import server/http { Request, Response, SignedIn }
import server/verbs { Verbs }
import ./access
import ./state { Role, Seat, database }

pub fn add_routes(edit router: http.Router<Text>) {
  router.read("GET /studios", list_studios)
  router.read("GET /studios/:studio/people", list_people)
  router.write("PUT /studios/:studio/people/:member", add_person)
  router.write("DELETE /studios/:studio/people/:member", remove_person)
}

data Studio { id: Text, role: Role }
data Studios is Json { studios: List<Studio> }

fn list_studios(caller: SignedIn<Text>, request: Request) -> Studios {
  database.read(request, state => {
    var studios: List<Studio> = [Studio { id: caller.id, role: :owner }]
    for row in state.seats.all_with_key(it => it.member, caller.id) {
      studios.push(Studio { id: row.key().0, role: row.value().role })
    }

    Studios { studios }
  })
}

data Person { id: Text, name: Text, role: Role }
data People is Json { people: List<Person> }

fn list_people(caller: SignedIn<Text>, request: Request, studio: Str) -> People {
  seats = database.read(request, state => {
    state.seats.all().under(access.viewer_for(state, caller, studio).studio()).to_list()
  })

  // Someone who has deleted their account keeps their seat for a moment longer.
  members = database.members()
  roles = [(Text(studio), Role.owner)] + seats.map((((_, id), seat)) => (id, seat.role))
  People {
    people: roles.filter_map(((id, role)) => Person { id, name: (try members.get(id)).name, role }),
  }
}

data NewSeat is Json { role: Role }
  where role is not :owner, "role must be art_director or copywriter"

// Adds someone, or changes their role. This takes their id and not their name, so that a stranger
// can't look them up or add them. Anyone who has worked with them knows it.
fn add_person(
  caller: SignedIn<Text>,
  request: Request,
  studio: Str,
  member: Str,
  new: NewSeat,
) -> Response {
  database.write(request, caller, (state, tx) => {
    viewer = access.writer_for(state, tx, studio, :manage_people)
    _ = error.found(tx.members.get(member))
    if member == studio {
      fail error.new(422, "The owner's role can't change.", code: "is_owner")
    }

    state.seats.put(viewer.key(member), Seat { role: new.role })
    http.empty(204)
  })
}

fn remove_person(caller: SignedIn<Text>, request: Request, studio: Str, member: Str) -> Response {
  database.write(request, caller, (state, tx) => {
    access.check_removal(state, tx, studio, member)
    if not state.seats.has((studio, member)) { fail error.not_found() }
    state.seats.remove((studio, member))

    // Otherwise they could get a document back by repeating a request with its idempotency key.
    tx.withhold_stored_responses(member)
    http.empty(204)
  })
}
