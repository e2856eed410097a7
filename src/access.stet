// Who may see and do what. An export that takes `Staff` is only for the committee, and any other
// asks these functions.
import server/backend { User }
import ./roles { Role }

pub fn is_on_committee(user: User) -> Bool { user.role >= Role.committee.rank() }
pub fn is_admin(user: User) -> Bool { user.role >= Role.admin.rank() }
