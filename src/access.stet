// Who is calling, and which rows they may reach.

import json { Json }
import server/http

// In order of rank, since the library knows a role by its number. Each may do all that those
// before it may.
pub type Role = operator | supervisor | manager
pub Role is Json

pub fn Role.rank(self) -> Int { Int(self) }

// The first manager outranks the others, and so can disable them or reset their passwords.
pub const first_manager_rank = Role.manager.rank() + 1

pub table role_with_rank(rank: Int) -> Role {
  2 or 3 => :manager
  1      => :supervisor
  else   => :operator
}

claim every role: Role { role_with_rank(role.rank()) == role }
claim role_with_rank(first_manager_rank) == :manager

// A handler's first parameter is one of these.
pub type Person = http.SignedIn<Text>
pub type Manager = http.Staff<Text>
