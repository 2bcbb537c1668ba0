// The translation agencies that the team orders from, and their rates.
import error
import json { Json }
import sql { Row }
import server/db { Page, Tx }
import server/http { Created }
import server/owned
import server/row_ids { Id }
import server/verbs { Verbs }
import ./access { Admin, Agencies, Viewer }
import ./language { Language }
import ./rates { Rates }
import ./turns

pub fn add_routes(edit router: http.Router<access.Credential>) {
  router.query("GET /agencies", list_agencies)
  turns.change(edit router, "POST /agencies", add_agency)
  router.query("GET /agencies/:id/rates", list_rates)
  turns.change(edit router, "PUT /agencies/:id/rates/:language", set_rates)
}

type Name = Text where 1 <= it.char_count() <= 100

data NewAgency is Json { name: Name }
data Agency is Json, Row { id: Id<Agencies>, name: Text }

fn list_agencies(viewer: Viewer, edit tx: Tx, paging: owned.Wanted<100>) -> Page<Agency> {
  tx.page<Agency>(viewer.agencies(), "id", paging.page())
}

fn add_agency(admin: Admin, edit tx: Tx, new: NewAgency) -> Created<Agency> {
  added = tx.execute_one<Agency>("""
    insert into {admin.agencies()} (name) values ({new.name})
    on conflict (name) do nothing returning *
    """)
  Created(added else fail error.conflict("An agency has that name already.", code: "name_taken"))
}

data RateCard is Json, Row { language: Language, rates: Rates }

fn list_rates(viewer: Viewer, edit tx: Tx, id: Int, paging: owned.Wanted<100>) -> Page<RateCard> {
  _ = error.found(tx.find<Agency>(viewer.agencies(), id))
  tx.page<RateCard>(viewer.rate_cards().where("agency_id = {id}"), "language", paging.page())
}

fn set_rates(admin: Admin, edit tx: Tx, id: Int, language: Language, rates: Rates) {
  _ = error.found(tx.find<Agency>(admin.agencies(), id))
  tx.execute("""
    insert into {admin.rate_cards()} (agency_id, language, new_rate, similar_rate, repeat_rate)
    values ({id}, {language}, {rates.new}, {rates.similar}, {rates.repeat})
    on conflict (agency_id, language) do update
    set new_rate = excluded.new_rate,
      similar_rate = excluded.similar_rate,
      repeat_rate = excluded.repeat_rate
    """)
}
