// The stored data, and the rules that every change to it has to pass.
import server/saved_state { Tx }
import server/store
import ./grid { Grid, Square }

pub const max_farms_per_instructor = 50

pub type FarmName = Text where 1 <= it.char_count() <= 80

// What everyone on a farm may know about it.
pub data Farm { instructor: Text, name: FarmName, grid: Grid, launch: Square }

pub data FarmIndexes { instructor: store.Index<Text> }

pub FarmIndexes is store.Indexes<Text, Farm> {
  fn add_keys(edit self, _id: Text, farm: Farm) { @instructor.add(farm.instructor) }
}

pub type State { pub farms: store.Table<Text, Farm, store.InMemory, FarmIndexes> = store.Table() }
pub State is store.Tables

pub const database = saved_state.Database<State>.new()

// Deletes a removed member's farms. The library calls it as that member.
pub fn State.remove_member(edit self, edit tx: Tx, _member_id: Str) {
  State { farms: _ } = self  // A new table won't compile until it's listed here.
  for id in @farms.all_with_key(it => it.instructor, tx.user_id).keys() { @farms.remove(id) }
}

pub State is saved_state.Stored {
  keeps_members = true

  fn rules(before: State, after: State, edit tx: Tx) {
    State { farms } = after  // A new table won't compile until it's listed here.

    by_instructor = farms.all_old_rows(before.farms, farm => farm.instructor == tx.user_id)
      and farms.all_new_values(before.farms, farm => farm.instructor, id => id == tx.user_id)
    tx.guard_rule("only its instructor can change a farm", by_instructor)

    few_farms = farms.count_by(it => it.instructor, tx.user_id) <= max_farms_per_instructor
    tx.guard_rule(
      "an instructor has at most 50 farms",
      few_farms,
      message: "You have too many farms.",
    )
  }
}
