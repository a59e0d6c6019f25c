// Who may do what. Handlers look inside rows only through these functions, and don't test the
// caller themselves.
import error
import server/http
import server/private_rows { Private, Reader }
import server/saved_state { Tx }
import ./state { Document, Role, Shelf, State }

// Someone who works in a studio. They may see all of its work.
pub check Viewer { reader: Reader }

// Someone else's studio gets 404, as if it didn't exist.
pub fn viewer_for(state: State, caller: http.SignedIn<Text>, studio: Str) -> Viewer {
  claim if succeeds { state.role_in(result.reader.owner, caller.id) is not none }
  claim if state.role_in(studio, caller.id) is none {
    fails error.Error(e) and identical(e, error.not_found())
  } else {
    succeeds and result.reader.owner == studio
  }

  _ = error.found(state.role_in(studio, caller.id))
  Viewer { reader: private_rows.read_as(studio) }
}

pub type Action = edit_copy | edit_design | manage_people

table may(role: Role, action: Action) -> Bool {
  :owner        | _                          => true
  :art_director | :edit_copy or :edit_design => true
  :copywriter   | :edit_copy                 => true
  _             | _                          => false
}

// The same inside a change, for the member that it's made for, if they may do this there.
pub fn writer_for(state: State, tx: Tx, studio: Str, action: Action) -> Viewer {
  claim if succeeds {
    state.role_in(result.reader.owner, tx.user_id) is some(role) and may(role, action)
  }

  claim if state.role_in(studio, tx.user_id) is none {
    fails error.Error(e) and identical(e, error.not_found())
  }

  // Whoever may is let in, and a copywriter only ever edits copy.
  claim if state.role_in(studio, tx.user_id) is some(role) and may(role, action) {
    succeeds and result.reader.owner == studio
  }

  claim if succeeds and state.role_in(studio, tx.user_id) is some(:copywriter) {
    action is :edit_copy
  }

  role = error.found(state.role_in(studio, tx.user_id))
  if not may(role, action) { fail error.forbidden(code: "not_allowed") }
  Viewer { reader: private_rows.read_as(studio) }
}

// The owner may remove anyone from a studio, and anyone may leave.
pub fn check_removal(state: State, tx: Tx, studio: Str, member: Str) {
  if member != tx.user_id { _ = writer_for(state, tx, studio, :manage_people) }
}

pub fn Viewer.studio(self) -> Str { @reader.owner }

pub fn Viewer.key(self, name: Str) -> (Text, Text) { (@studio(), name) }

// Returns the document of this name in the viewer's studio.
pub fn Viewer.find<T: Document>(self, shelf: Shelf<T>, name: Str) -> T? {
  stored = try shelf.get(@key(name))
  stored.read(@reader)
}

pub fn Viewer.save<T: Document>(self, edit shelf: Shelf<T>, name: Str, take document: T) {
  shelf.put(@key(name), Private(@studio(), document))
}
