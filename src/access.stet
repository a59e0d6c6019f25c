// Who may do what. Handlers look inside rows only through these functions, and don't test the
// caller themselves.
import error
import server/http
import server/private_rows { Private, Reader }
import server/saved_state { Tx }
import ./state { Document, Shelf }

// Someone who may look at one studio's work.
pub check Viewer { reader: Reader }

// Someone else's studio gets 404, as if it didn't exist.
pub fn viewer_for(caller: http.SignedIn<Text>, studio: Str) -> Viewer {
  claim if succeeds { result.reader.owner == caller.id }

  if studio != caller.id { fail error.not_found() }
  Viewer { reader: private_rows.read_as(studio) }
}

// The same inside a change, for the member that it's made for.
pub fn writer_for(tx: Tx, studio: Str) -> Viewer {
  claim if succeeds { result.reader.owner == tx.user_id }

  if studio != tx.user_id { fail error.not_found() }
  Viewer { reader: private_rows.read_as(studio) }
}

pub fn Viewer.studio(self) -> Str { @reader.owner }

pub fn Viewer.key(self, name: Str) -> (Text, Text) { (@studio(), name) }

// Returns the document of this name in the viewer's studio.
pub fn Viewer.find<T: Document>(self, shelf: Shelf<T>, name: Str) -> T? {
  stored = try shelf.get(@key(name))
  stored.read(@reader)
}

pub fn Viewer.save<T: Document>(self, edit shelf: Shelf<T>, name: Str, take document: T) {
  shelf.put(@key(name), Private(@studio(), document))
}
