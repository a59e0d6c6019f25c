// The stored data, and the rules that it follows. Rows are kept in memory, and each change is
// synced to a log on disk before its response is sent.
import server/private_rows { Private }
import server/saved_state { Tx }
import server/store
import ./campaign { Campaign }
import ./font { Font }
import ./template { Template }

// What a studio keeps. A document may use those of another kind, by name.
pub trait Document: Copy + Owned + Equal { names_used(self) -> Set<Text> uses nothing }

pub Font is Document {
  fn names_used(self) -> Set<Text> { Set() }
}

pub Template is Document {
  fn names_used(self) -> Set<Text> { @font_names() }
}

pub Campaign is Document {
  fn names_used(self) -> Set<Text> { Set.of([Text(@template)]) }
}

// Finds documents by their studio and a name that they use.
pub data Uses<T> { used: store.Index<(Text, Text)> }

pub Uses<T: Document> is store.Indexes<(Text, Text), Private<T>> {
  fn add_keys(edit self, key: (Text, Text), stored: Private<T>) {
    for name in stored.read_for_index(@used).names_used() { @used.add((key.0, name)) }
  }
}

// Each member has a studio, whose id is their own. A shelf holds one kind of document, by studio
// and name. Only access.stet can look inside a row.
pub type Shelf<T: Document> = store.Table<(Text, Text), Private<T>, store.InMemory, Uses<T>>

pub type Role = owner | art_director | copywriter

// Someone's place in another member's studio.
pub data Seat { role: Role } where role is not :owner

pub data SeatIndexes { member: store.Index<Text> }

pub SeatIndexes is store.Indexes<(Text, Text), Seat> {
  fn add_keys(edit self, key: (Text, Text), _seat: Seat) { @member.add(key.1) }
}

pub type State {
  // by studio and member
  pub seats: store.Table<(Text, Text), Seat, store.InMemory, SeatIndexes> = store.Table(),
  pub fonts: Shelf<Font> = store.Table(),
  pub templates: Shelf<Template> = store.Table(),
  pub campaigns: Shelf<Campaign> = store.Table(),
}

pub State is store.Tables

pub const database = saved_state.Database<State>.new()

pub fn State.role_in(self, studio: Str, member: Str) -> Role? {
  // The rules and access.stet both call this, so only this claim would notice a mistake in it.
  claim if member != studio { result == @seats.get((studio, member))?.role }

  if member == studio { :owner } else { @seats.get((studio, member))?.role }
}

// Deletes a removed member's studio, and their seats in others. The library calls it as that
// member.
pub fn State.remove_member(edit self, edit tx: Tx, _member_id: Str) {
  // A new table won't compile until it's listed here.
  State { seats: _, fonts: _, templates: _, campaigns: _ } = self
  for key in @seats.all_with_key(it => it.member, tx.user_id).keys() { @seats.remove(key) }
  _ = @seats.remove_range(:under(tx.user_id))
  _ = @fonts.remove_range(:under(tx.user_id))
  _ = @templates.remove_range(:under(tx.user_id))
  _ = @campaigns.remove_range(:under(tx.user_id))
}

pub State is saved_state.Stored {
  keeps_members = true

  // This runs after every change, whichever route made it. If a rule is broken, nothing is saved.
  fn rules(before: State, after: State, edit tx: Tx) {
    // A new table won't compile until it's listed here.
    State { seats, fonts, templates, campaigns } = after

    kept_seats = tx.keeps_rule(
      "only its owner changes who works in a studio, though anyone may leave",
      seats.all_changes(before.seats, ((studio, member), _, seat) => {
        studio == tx.user_id or (member == tx.user_id and seat is none)
      }),
    )
    proved require kept_seats

    tx.guard_rule(
      "only an art director changes fonts and templates",
      all_changed_in(before.fonts, fonts, studio => before.directs(studio, tx.user_id))
        and all_changed_in(
          before.templates,
          templates,
          studio => before.directs(studio, tx.user_id),
        ),
    )

    tx.guard_rule(
      "only those who work in a studio change its campaigns",
      all_changed_in(
        before.campaigns,
        campaigns,
        studio => before.role_in(studio, tx.user_id) is not none,
      ),
    )

    tx.guard_rule(
      "a document belongs to the studio that it's filed under",
      is_filed_right(before.fonts, fonts)
        and is_filed_right(before.templates, templates)
        and is_filed_right(before.campaigns, campaigns),
    )

    // A request can break the rules below. They have messages, so it gets 409 and that text.
    tx.guard_rule(
      "a font that's in use isn't deleted",
      keeps_what_is_used(before.fonts, fonts, templates),
      message: "A template uses this font.",
    )

    tx.guard_rule(
      "a template that's in use isn't deleted",
      keeps_what_is_used(before.templates, templates, campaigns),
      message: "A campaign uses this template.",
    )

    tx.guard_rule(
      "a studio has at most 100 people besides its owner",
      seats.all_changes(before.seats, ((studio, _), _, _) => seats.count_under(studio) <= 100),
      message: "A studio can have at most 100 people besides its owner.",
    )

    tx.guard_rule(
      "a studio keeps to its quotas",
      is_within_quota(before.fonts, fonts, 100)
        and is_within_quota(before.templates, templates, 200)
        and is_within_quota(before.campaigns, campaigns, 1_000),
      message: "A studio can have at most 100 fonts, 200 templates and 1,000 campaigns.",
    )
  }
}

fn State.directs(self, studio: Str, member: Str) -> Bool {
  @role_in(studio, member) is some(:owner | :art_director)
}

fn all_changed_in<T: Document>(
  before: Shelf<T>,
  after: Shelf<T>,
  is_allowed: fn(Str) -> Bool,
) -> Bool {
  after.all_changes(before, ((studio, _), _, _) => is_allowed(studio))
}

fn keeps_what_is_used<T: Document, U: Document>(
  before: Shelf<T>,
  after: Shelf<T>,
  users: Shelf<U>,
) -> Bool {
  after.all_changes(
    before,
    (key, _, row) => row is not none or users.count_by(it => it.used, key) == 0,
  )
}

// A row's owner decides who can read it.
fn is_filed_right<T: Document>(before: Shelf<T>, after: Shelf<T>) -> Bool {
  after.all_changes(before, ((studio, _), _, row) => row is none or row?.owner == studio)
}

fn is_within_quota<T: Document>(before: Shelf<T>, after: Shelf<T>, quota: Int) -> Bool {
  after.all_changes(before, ((studio, _), old_row, _) => {
    old_row is not none or after.count_under(studio) <= quota
  })
}
