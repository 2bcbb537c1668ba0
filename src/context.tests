import keys
import server/scenarios
import server/test_db
import ./jobs { Team, close, revise }
import ./scenes { with_server }

with scenarios
with Keys, keys.KeyChecks = scenes.test_keys()

test "a line keeps the context that it was added in, whether by an order or an edit" {
  with_server(() => {
    team = Team()
    job = team.start(["a: Wait.", "b: Go."])
    _ = team.agency.deliver(job.order, [1, 2])
    team.accept([1, 2])
    _ = revise(team.writer, job.manual, ["b: Go.", "c: Stop.", "a: Wait."])
    _ = close(team.writer, job.order)
    _ = revise(team.writer, job.manual, ["b: Go.", "a: Wait.", "c: Stop."])
    _ = team.order(job.manual, "de", team.agency)

    expect test_db.rows("""
      select key, case context when 0 then 'first' else text end
      from line left join wording on wording.id = context order by line.id
      """)
      == [["a", "first"], ["b", "Wait."], ["c", "Go."], ["c", "Wait."]]
  })
}
