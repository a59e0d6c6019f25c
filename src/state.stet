// The stored data, and the rules that it follows. Rows are kept in memory, and each change is
// synced to a log on disk before its response is sent.
import server/private_rows { Private }
import server/saved_state { Tx }
import server/store
import ./font { Font }

// Each member has a studio, whose id is their own. A shelf holds one kind of document, by studio
// and name. Only access.stet can look inside a row.
pub type Shelf<T: Copy + Owned> = store.Table<(Text, Text), Private<T>>

pub type State { pub fonts: Shelf<Font> = store.Table() }
pub State is store.Tables

pub const database = saved_state.Database<State>.new()

// Deletes a removed member's studio. The library calls it as that member.
pub fn State.remove_member(edit self, edit tx: Tx, _member_id: Str) {
  State { fonts: _ } = self  // A new table won't compile until it's listed here.
  _ = @fonts.remove_range(:under(tx.user_id))
}

pub State is saved_state.Stored {
  keeps_members = true

  // This runs after every change, whichever route made it. If a rule is broken, nothing is saved.
  fn rules(before: State, after: State, edit tx: Tx) {
    State { fonts } = after  // A new table won't compile until it's listed here.

    own_fonts = fonts.all_changes(before.fonts, ((studio, _), _, _) => studio == tx.user_id)
    tx.guard_rule("only its owner changes a studio's fonts", own_fonts)

    tx.guard_rule(
      "a document belongs to the studio that it's filed under",
      is_filed_right(before.fonts, fonts),
    )

    tx.guard_rule(
      "a studio has at most 100 fonts",
      is_within_quota(before.fonts, fonts, 100),
      message: "A studio can have at most 100 fonts.",
    )
  }
}

// A row's owner decides who can read it.
fn is_filed_right<T: Copy + Owned + Equal>(before: Shelf<T>, after: Shelf<T>) -> Bool {
  after.all_changes(before, ((studio, _), _, row) => row is none or row?.owner == studio)
}

fn is_within_quota<T: Copy + Owned + Equal>(before: Shelf<T>, after: Shelf<T>, quota: Int) -> Bool {
  after.all_changes(before, ((studio, _), old_row, _) => {
    old_row is not none or after.count_under(studio) <= quota
  })
}
