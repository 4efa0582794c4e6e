// Who may do what. Handlers ask these functions, and don't test the caller themselves.
import error
import server/http
import ./state { admin_role, State }

// Who is asking. An admin isn't an employee, so has no name, but may do all that reception may.
pub check Viewer { name: Text?, is_reception: Bool }

pub fn viewer_for(state: State, caller: http.SignedIn<Text>) -> Viewer {
  if caller.role >= admin_role { return Viewer { name: none, is_reception: true } }

  (name, employee) = state.employee_with_account(caller.id) else fail not_allowed()
  Viewer { name, is_reception: employee.is_receptionist }
}

// Whether the viewer may see and change what belongs to the employee `owner`.
fn Viewer.may_act_for(self, owner: Str) -> Bool {
  @is_reception or (@name is some(name) and name == owner)
}

pub fn Viewer.permit_for(self, owner: Str) {
  if not @may_act_for(owner) { fail not_allowed() }
}

fn not_allowed() -> error.Error { error.forbidden(code: "not_allowed") }
