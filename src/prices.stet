// Each member's price per cubic meter.
import calls { Edit }
import server/backend { User }
import ../share/price { Price }
import ./access
import ./state { State }

export query mine(user: User, db: State) -> Price? { access.own_price(db, user) }

// None clears it.
export mutation update(user: User, edit db: State, change: Edit<Price?>) -> Price? {
  wanted = change.over(access.own_price(db, user))
  db.set_price(user.id, wanted)
  wanted
}
