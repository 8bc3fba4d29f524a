// Each account has one role, which is saved as its rank (`user.role`). A higher rank doesn't
// include a lower one, so what each may do is in one table.

pub table Role   | title: Str {
  front_of_house | "Front of house"
  technician     | "Technician"
  stage_manager  | "Stage manager"
}

// The gap is for roles that are added later, since a saved rank can't change its meaning.
pub table Role.rank(self) -> Int {
  :front_of_house => 0
  :technician     => 1
  :stage_manager  => 5
}

pub table with_rank(rank: Int) -> Role {
  1    => :technician
  5    => :stage_manager
  else => :front_of_house
}

claim every role: Role { with_rank(role.rank()) == role }

pub type Action = see_shows | print_slips | see_sightings | log_lighting | manage

pub table Role.may(self, action: Action) -> Bool {
  :stage_manager  | _                               => true
  _               | :see_shows                      => true
  :front_of_house | :print_slips                    => true
  :technician     | :see_sightings or :log_lighting => true
  _               | _                               => false
}

// The store's rules and the exports both ask the table, so only these would notice a slip in it.
claim every role: Role { role.may(:manage) == (role is :stage_manager) }

claim every role: Role {
  role.may(:log_lighting) == (role is :technician | :stage_manager)
}

claim every role: Role {
  role.may(:see_sightings) == (role is :technician | :stage_manager)
}

claim every role: Role {
  role.may(:print_slips) == (role is :front_of_house | :stage_manager)
}

claim every role: Role { role.may(:see_shows) }
