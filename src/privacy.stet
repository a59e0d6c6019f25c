// Proves that a studio's fonts, campaigns and people make no difference to an outsider who asks for
// a document or for layouts, in that studio or any other. Nothing calls this code. It trusts each
// handler to make its reply as `answer` does, and says nothing of timing.
import error
import server/http { Response, SignedIn }
import server/private_rows { Private }
import ./access
import ./campaign { Campaign }
import ./documents
import ./font { Font }
import ./report
import ./state { Document, Seat, Shelf, State }
import ./template { Template }

pub type Get = font | template | campaign | layouts

// A row's new value, or none to delete it. Templates are left to main.tests, since the prover can't
// follow a `put` or a `get` in their table.
pub type Change = font(Font?) | campaign(Campaign?) | seat(Seat?)

type Answer =
  | sent(Response)
  | laid_out((Template, Map<Text, Font>, Campaign))
  | refused(error.Error)

fn answer(state: State, caller: SignedIn<Text>, get: Get, studio: Str, name: Str) -> Answer {
  {
    viewer = access.viewer_for(state, caller, studio)
    match get {
      :font => Answer.sent(documents.show(viewer, state.fonts, name))
      :template => :sent(documents.show(viewer, state.templates, name))
      :campaign => :sent(documents.show(viewer, state.campaigns, name))
      :layouts => :laid_out(report.sources(viewer, state, name))
    }
  } catch refusal {
    :refused(refusal)
  }
}

fn set<T: Document>(edit shelf: Shelf<T>, studio: Str, name: Str, take document: T?) {
  if take document is some(new) {
    shelf.put((studio, name), Private(studio, new))
  } else {
    shelf.remove((studio, name))
  }
}

// `key` is a document's name or a member's id, in the studio `hidden`.
pub fn outsider_sees_no_change(
  edit state: State,
  caller: SignedIn<Text>,
  get: Get,
  studio: Str,
  name: Str,
  hidden: Str,
  key: Str,
  change: Change,
) -> ProofOnly<Bool> fails nothing {
  claim result

  // This doesn't call `role_in`, or a mistake there would change the rule along with the code.
  if caller.id == hidden or state.seats.has((hidden, caller.id)) { return proof_only(true) }
  if change is :seat(_) and key == caller.id { return proof_only(true) }

  before = answer(state, caller, get, studio, name)
  match change {
    :font(font) => set(edit state.fonts, hidden, key, font)
    :campaign(campaign) => set(edit state.campaigns, hidden, key, campaign)
    :seat(some(seat)) => state.seats.put((hidden, key), seat)
    :seat(none) => state.seats.remove((hidden, key))
  }

  after = answer(state, caller, get, studio, name)
  proof_only(identical(before, after))
}
