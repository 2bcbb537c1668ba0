// The translation agencies that the team orders from.
import error
import json { Json }
import sql { Row }
import server/db { Tx }
import server/http { Created, Staff }
import server/row_ids { Id }
import server/verbs { Verbs }
import ./access { Agencies }

pub fn add_routes(edit router: http.Router<Text>) { router.change("POST /agencies", add_agency) }

type Name = Text where 1 <= it.char_count() <= 100

data NewAgency is Json { name: Name }
data Agency is Json, Row { id: Id<Agencies>, name: Text }

fn add_agency(staff: Staff<Text>, edit tx: Tx, new: NewAgency) -> Created<Agency> {
  added = tx.execute_one<Agency>("""
    insert into {access.agencies(staff)} (name) values ({new.name})
    on conflict (name) do nothing returning *
    """)
  Created(added else fail error.conflict("An agency has that name already.", code: "name_taken"))
}
