// The translation agencies that the team orders from.
import error
import json { Json }
import sql { Row }
import server/db { Page, Tx }
import server/http { Created }
import server/owned
import server/row_ids { Id }
import server/verbs { Verbs }
import ./access { Admin, Agencies, Viewer }

pub fn add_routes(edit router: http.Router<Text>) {
  router.query("GET /agencies", list_agencies)
  router.change("POST /agencies", add_agency)
}

type Name = Text where 1 <= it.char_count() <= 100

data NewAgency is Json { name: Name }
data Agency is Json, Row { id: Id<Agencies>, name: Text }

fn list_agencies(viewer: Viewer, edit tx: Tx, paging: owned.Wanted<100>) -> Page<Agency> {
  tx.page<Agency>(viewer.agencies(), "id", paging.page())
}

fn add_agency(admin: Admin, edit tx: Tx, new: NewAgency) -> Created<Agency> {
  added = tx.execute_one<Agency>("""
    insert into {admin.agencies()} (name) values ({new.name})
    on conflict (name) do nothing returning *
    """)
  Created(added else fail error.conflict("An agency has that name already.", code: "name_taken"))
}
