// Each account has one role, which is saved as its rank (`user.role`). A higher rank doesn't
// include a lower one's work, since the curator and the chair are a check on each other.

pub type Role = researcher | curator | chair | admin

// The gap is for roles that are added later, since a saved rank can't change its meaning.
pub table Role.rank(self) -> Int {
  :researcher => 0
  :curator    => 1
  :chair      => 2
  :admin      => 5
}

pub table with_rank(rank: Int) -> Role {
  1    => :curator
  2    => :chair
  5    => :admin
  else => :researcher
}

claim every role: Role { with_rank(role.rank()) == role }

// To oversee is to see everyone's requests, each specimen's shelf and history, and the notable
// catalog changes.
pub type Duty = oversee | curate | sign | manage_people

pub table Role.has(self, duty: Duty) -> Bool {
  :curator or :chair or :admin | :oversee       => true
  :curator or :admin           | :curate        => true
  :chair                       | :sign          => true
  :admin                       | :manage_people => true
  _                            | _              => false
}

// The rules and the mutations both read that table, so these claims say what it has to hold.
claim every role: Role { role.has(:curate) == (role is :curator | :admin) }
claim every role: Role { role.has(:sign) == (role is :chair) }

// No role can both approve a sample and sign for it, and joining gives nobody any duty.
claim every role: Role { not (role.has(:curate) and role.has(:sign)) }
claim every duty: Duty { not with_rank(0).has(duty) }
