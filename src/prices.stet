// Each member's price per cubic meter.
import calls { Edit }
import server/backend { User }
import ../share/price { Price }
import ./access
import ./state { State }

export query mine(user: User, db: State) -> Price? {
  claim succeeds and result == db.price_of(user.id)

  access.own_price(db, user)
}

// None clears it.
export mutation update(user: User, edit db: State, change: Edit<Price?>) -> Price? {
  claim if succeeds {
    change.over((old db).price_of(user.id)) returns entered and db.price_of(user.id) == entered
  } else {
    identical(db.prices, old db.prices)
  }

  claim db.prices.differs_only_at(old db.prices, user.id) and identical(db.lots, old db.lots)

  wanted = change.over(access.own_price(db, user))
  db.set_price(user.id, wanted)
  wanted
}
