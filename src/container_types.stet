// The kinds of container that the network takes back. A type's deposit never changes, so a shop and
// a producer can't be given different ones. A new deposit is a new type.
import error
import json { Json }
import server/db { Page, Tx }
import server/http { Created }
import server/owned { Wanted }
import server/verbs { Verbs }
import ./access { Bearer, ContainerType, Operator, User }
import ./accounts { Name }
import ./contents { Item }
import ./deposit { Deposit, Priced, SackCents }

pub fn add_routes(edit router: http.Router<Bearer>) {
  router.change("POST /container-types", add_type)
  router.read("GET /container-types", list_types)
}

data NewType is Json { name: Name, deposit_cents: Deposit }

fn add_type(operator: Operator, edit tx: Tx, new: NewType) -> Created<ContainerType> {
  books = access.lock_books(edit tx, access.as_user(operator))
  added = tx.execute_one<ContainerType>("""
    insert into {books.container_types(operator)} (name, deposit_cents)
    values ({new.name}, {new.deposit_cents})
    on conflict (name) do nothing returning *
    """)
  Created(added else fail error.conflict("A container type has that name.", code: "name_taken"))
}

fn list_types(_: User, paging: Wanted<100>) -> Page<ContainerType> {
  db.page<ContainerType>(access.container_types(), "id", paging.page())
}

// `priced` is in the order of the items.
pub data Valuation { priced: List<Priced>, cents: SackCents }

// Returns the deposit on one sack's items, or fails with 400.
pub fn price(edit tx: Tx, items: [Item]) -> Valuation {
  ids = items.map(item => item.container_type_id)
  types = tx.all<ContainerType>("select * from {access.container_types()} where id = any({ids})")
  deposits = Map.of(types, each => (each.id.value, each.deposit_cents))

  var priced = List<Priced>()
  for item in items {
    deposit_cents = deposits.get(item.container_type_id)
      else fail error.bad_request("There's no such container type.", code: "unknown_container_type")
    priced.push(Priced { quantity: item.quantity, deposit_cents })
  }

  cents = deposit.value_of(priced) else fail error.bad_request(
    "A sack holds at most {deposit.max_containers} containers.",
    code: "too_many_containers",
  )
  Valuation { priced, cents }
}
