// The parts that the supplier makes.
import error
import json { Json }
import server/db { Page, Tx }
import server/http { Created }
import server/owned
import server/verbs { Verbs }
import ./access { Engineer, Part, Person }
import ./rules/words { Code, LegibleCode, Name }

pub fn add_routes(edit router: http.Router<access.Login>) {
  router.change("POST /parts", add_part)
  router.query("GET /parts", list_parts)
  router.query("GET /parts/:id", show_part)
}

data NewPart is Json { number: LegibleCode, name: Name }

fn add_part(engineer: Engineer, edit tx: Tx, new: NewPart) -> Created<Part> {
  part = tx.execute_one<Part>("""
    insert into {access.parts_for_engineer(engineer)} (number, name)
    values ({new.number}, {new.name}) on conflict do nothing returning *
    """)
    else fail error.conflict("Another part has that number.", code: "number_taken")
  Created(part)
}

data Filter is http.Query { number: Code? = none }

fn list_parts(
  person: Person,
  edit tx: Tx,
  filter: Filter,
  paging: owned.Wanted<100>,
) -> Page<Part> {
  var rows = access.visible_parts(person)
  if filter.number is some(number) { rows = rows.where("lower(number) = lower({number})") }
  tx.page<Part>(rows, "id", paging.page())
}

fn show_part(person: Person, edit tx: Tx, id: Int) -> Part {
  error.found(tx.find<Part>(access.visible_parts(person), id))
}
