// What the player can do in the list of layers that look like the one under the cursor.
part of app

pub fn App.open_matches(edit self) {
  context = @context() else return @refuse(:not_dug)
  if @dig.look_alikes(context).is_empty() {
    (label, name) = (@dig.label(context), @dig.layer(context).name())
    @notice = "{label} is {name}, and no other trench has one like it."
  } else {
    @screen = :matching(0)
  }
}

pub fn App.select_look_alike(edit self, index: Int) {
  context = @context() else return
  if 0 <= index < @dig.look_alikes(context).size { @screen = :matching(index) }
}

// Matches the chosen layer with the one under the cursor, or unmatches it.
pub fn App.toggle_match(edit self, index: Size) {
  if @is_submitted { return }
  context = @context() else return
  chosen = @dig.look_alikes(context)[index]
  if @matches.group(context).has(chosen) {
    @matches.separate(chosen)
  } else if @matches.shared_trench(context, chosen) is some(trench) {
    @notice = "The group already has a layer from trench {dig.trench_name(trench)}."
  } else if @entry_for(context) is some(ours) and @entry_for(chosen) is some(theirs) {
    one = @dig.label(@timeline.entries[ours].context)
    other = @dig.label(@timeline.entries[theirs].context)
    @notice = "A group can't have two timeline entries. Remove {one}'s or {other}'s first."
  } else {
    @matches.join(context, chosen)
  }
}
