// A forester chooses which sizes the cooperative wants measured.
import calls { Edit }
import server/backend { Staff }
import ../share/plan { Plan }
import ./state { State }

export query current(_: Staff, db: State) -> Plan { db.plan }

// allow(mass-assignment): a forester may set every part of the plan.
export mutation update(_: Staff, edit db: State, change: Edit<Plan>) -> Plan {
  db.plan = change.over(db.plan)
  db.plan
}
