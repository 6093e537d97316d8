// What the keeper says about the flock: its name, where to collect, its time zone and its price.
import calls { Edit }
import time
import tzdata
import server/backend { Now, Staff, User }
import ../share/money { Price, Sign }
import ./state { State }

pub type FlockName = state.FlockName
pub type Pickup = state.Pickup

pub data FlockDetails {
  name: FlockName,
  pickup: Pickup,
  zone: Text?,
  price: Price = 0,
  sign: Sign = "$",
}

// Where to collect may be the keeper's home, so that isn't shown to everyone who has an account.
export query name(_user: User, db: State) -> Text { db.flock.name }

export query details(_keeper: Staff, db: State) -> FlockDetails { FlockDetails(db.flock) }

export query zones(_keeper: Staff) -> List<Text> { tzdata.names() }

export query today(_keeper: Staff, db: State, now: Now) -> time.Date { db.flock.today(now) }

export mutation update(_keeper: Staff, edit db: State, change: Edit<FlockDetails>) -> FlockDetails {
  edited = change.over(FlockDetails(db.flock))
  zone = edited.zone else ""
  if tzdata.load(zone) is none { fail calls.invalid("Choose a time zone from the list.") }
  db.flock = state.Flock {
    name: edited.name,
    pickup: edited.pickup,
    zone,
    price: edited.price,
    sign: edited.sign,
  }

  edited
}

fn FlockDetails.new(flock: state.Flock) -> FlockDetails {
  FlockDetails {
    name: flock.name,
    pickup: flock.pickup,
    zone: flock.zone,
    price: flock.price,
    sign: flock.sign,
  }
}
