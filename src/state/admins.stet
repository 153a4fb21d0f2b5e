// Who the administrators are, and the order in which they were added.
part of state

// Every other member is an editor.
pub const admin_role = 1

pub fn State.number_admin(edit self, id: Str) {
  @admin_numbers.insert(id, @admin_numbers.size() + 1)
}

// An administrator may remove an earlier one. The newest is earlier than nobody, and so remains.
pub fn State.is_earlier_admin(self, member: Member, than: Str) -> Bool {
  member.role >= admin_role and @admin_place(member.id) < @admin_place(than)
}

// Sorts administrators by when they were added. Those from before they were numbered come first.
fn State.admin_place(self, id: Str) -> (Int, Text) { (@admin_numbers.get(id) else 0, id) }
