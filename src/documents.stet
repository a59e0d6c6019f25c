// The routes that save and read a studio's documents, each under a name that its author chooses.
import error
import server/http { Request, Response, SignedIn }
import server/verbs { Verbs }
import ./access
import ./font { Font }
import ./names { Name }
import ./state { database }

pub fn add_routes(edit router: http.Router<Text>) {
  router.read("GET /studios/:studio/fonts/:name", show_font)

  // allow(mass-assignment): the whole document is its author's to set.
  router.write("PUT /studios/:studio/fonts/:name", save_font)
}

fn show_font(caller: SignedIn<Text>, request: Request, studio: Str, name: Name) -> Font {
  database.read(request, state => {
    error.found(access.viewer_for(caller, studio).find(state.fonts, name))
  })
}

fn save_font(
  caller: SignedIn<Text>,
  request: Request,
  studio: Str,
  name: Name,
  font: Font,
) -> Response {
  database.write(request, caller, (state, tx) => {
    viewer = access.writer_for(tx, studio)
    is_new = not state.fonts.has(viewer.key(name))
    viewer.save(edit state.fonts, name, font)
    http.json_of(if is_new { 201 } else { 200 }, font)
  })
}
