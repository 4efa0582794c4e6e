// The employees, whom an admin adds, edits and removes.
import error
import format
import json { Json }
import server/http { Created, Reply, Request, Response, SignedIn, Staff }
import server/members
import server/verbs { Verbs }
import /src/employee { Employee }
import /src/names { Name }
import /src/requests { invalid, named_place }
import /src/site { Site }
import /src/state { database, State }

pub fn add_routes(edit router: http.Router<Text>) {
  router.read("GET /employees", list)
  router.with(members.slow, group => group.write("POST /employees", add))
  router.write("PUT /employees/:name", update)
  router.write("DELETE /employees/:name", remove)
}

type AreaNames = List<Name> where it.size <= site.max_areas

data Profile is Json {
  desk: Name,
  areas: AreaNames,
  is_volunteer: Bool = false,
  is_receptionist: Bool = false,
}

fn Profile.of(employee: Employee, known: Site) -> Profile {
  Profile {
    desk: known.places[employee.desk].name,
    areas: employee.areas,
    is_volunteer: employee.is_volunteer,
    is_receptionist: employee.is_receptionist,
  }
}

fn Profile.to_employee(self, member_id: Str, known: Site) -> Employee {
  for at, area in @areas {
    if known.find_area(area) is none { fail invalid("areas[{at}]", "isn't an area on the map") }
  }

  Employee {
    member_id,
    desk: named_place(known, @desk, "desk"),
    areas: @areas,
    is_volunteer: @is_volunteer,
    is_receptionist: @is_receptionist,
  }
}

data NewEmployee is Json { name: Name, password: Text, profile: format.Flat<Profile> }
data EmployeeView is Json { name: Text, profile: format.Flat<Profile> }
data Directory { employees: List<EmployeeView>, next: Text? }
Directory is Json { writes_null = true }

fn view(name: Str, employee: Employee, known: Site) -> EmployeeView {
  EmployeeView { name, profile: format.Flat(Profile.of(employee, known)) }
}

type PageSize = Int where 1 <= it <= 200
data Wanted is http.Query { from: Text = "", limit: PageSize = 50 }

fn list(_: SignedIn<Text>, request: Request, wanted: Wanted) -> Directory {
  database.read(request, state => {
    known = state.required_site()
    page = state.employees.all().page(wanted.from, wanted.limit, (name, employee) => {
      if employee.has_left { none } else { some(view(name, employee, known)) }
    })

    Directory { employees: page.items, next: page.next }
  })
}

fn add(admin: Staff<Text>, request: Request, new: NewEmployee) -> Response {
  password = members.hash_password(new.password, database)
  database.write(request, admin, (state, tx) => {
    known = state.required_site()
    member = members.add_account(edit tx, new.name, password, database)
    employee = new.profile.value.to_employee(member.id, known)
    state.put_employee(new.name, employee, tx.now)
    Created(view(new.name, employee, known)).respond()
  })
}

fn update(admin: Staff<Text>, request: Request, name: Name, profile: Profile) -> Response {
  database.write(request, admin, (state, tx) => {
    before = error.found(state.employee(name))
    known = state.required_site()
    employee = profile.to_employee(before.member_id, known)

    // Otherwise a repeated request could still show them someone else's visit.
    if before.is_receptionist and not employee.is_receptionist {
      tx.withhold_stored_responses(before.member_id)
    }

    state.put_employee(name, employee, tx.now)
    http.json_of(200, view(name, employee, known))
  })
}

fn remove(admin: Staff<Text>, request: Request, name: Name) -> Response {
  database.write(request, admin, (state, tx) => {
    employee = error.found(state.employee(name))
    members.disable(edit tx, employee.member_id, members.as_staff(admin), database)
    state.put_employee(name, Employee { ..employee, has_left: true }, tx.now)
    http.empty(204)
  })
}
