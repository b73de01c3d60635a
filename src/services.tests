// Calls to the server that don't go through the page, as anyone could make them.
import tasks
import server/scenarios { anonymous, kill, start, wait }
import ../share/service { Condition, Conditions }
import ./helpers/entries { add_question, details_of, needs, photo_id, shelter }
import ./helpers/team { id_of, invited, signed_in }
import ./main { play }
import ./people
import ./questions

with scenarios

test "a volunteer reads a service, but can't change it in any way" {
  play(() => {
    (admin, vi) = (signed_in("admin"), invited("vi"))
    inn = shelter("Inn", [needs(add_question(admin, photo_id), true)])
    id = admin.send(Server.services.add(inn))

    expect vi.send(Server.services.add(inn)) fails e and e.kind is :forbidden
    expect vi.send(Server.services.update(id, Edit.of(inn, shelter("Inn")))) fails e
      and e.kind is :forbidden
    expect vi.send(Server.services.confirm(id, Seen.of(inn))) fails e and e.kind is :forbidden
    expect vi.send(Server.services.delete(id, Seen.of(inn))) fails e and e.kind is :forbidden
    expect details_of(vi, id) == inn
    expect anonymous().send(Server.services.one(id)) fails e and e.kind is :signed_out
    expect anonymous().send(Server.services.directory()) fails e and e.kind is :signed_out
  })
}

test "a coordinator who is demoted can no longer change a service" {
  play(() => {
    (admin, cora) = (signed_in("admin"), invited("cora", :coordinator))
    id = cora.send(Server.services.add(shelter("Inn")))
    admin.send(Server.people.set_role(id_of(admin, "cora"), :volunteer))
    expect cora.send(Server.services.update(id, Edit.of(shelter("Inn"), shelter("Out")))) fails e
      and e.kind is :forbidden
  })
}

test "an entry says who checked it last, and when" {
  play(() => {
    (admin, cora) = (signed_in("admin"), invited("cora", :coordinator))
    id = admin.send(Server.services.add(shelter("Inn")))
    added = admin.send(Server.services.one(id))
    wait(2h)
    cora.send(Server.services.confirm(id, Seen.of(added.details)))
    checked = admin.send(Server.services.one(id))
    expect (added.checked_by, checked.checked_by) == ("Admin", "cora")
    expect 2h <= checked.checked_at - added.checked_at < 121m
  })
}

test "of two coordinators who save at once, one is refused, and so is a late confirm or delete" {
  play(() => {
    simulate(only: [], () => {
      team = [signed_in("admin"), invited("cora", :coordinator)]
      (inn, renamed) = (shelter("Inn"), [shelter("Lodge"), shelter("Hostel")])
      id = team[0].send(Server.services.add(inn))
      statuses = tasks.map_index(2, i => {
        team[i].post_call(Server.services.update(id, Edit.of(inn, renamed[i]))).status()
      })

      expect statuses.count(status => status == 200) == 1
      expect team[0].send(Server.services.confirm(id, Seen.of(inn))) fails e
        and e.code == "changed_elsewhere"
      expect team[0].send(Server.services.delete(id, Seen.of(inn))) fails e
        and e.code == "changed_elsewhere"
      expect details_of(team[0], id) == renamed[statuses.find(200) else never]
    })
  })
}

test "a question can't be deleted while it's in use, or used once it's deleted" {
  play(() => {
    admin = signed_in("admin")
    question = add_question(admin, photo_id)
    inn = shelter("Inn", [needs(question, true)])
    id = admin.send(Server.services.add(inn))
    expect admin.send(Server.questions.delete(Seen.of(question))) fails e
      and e.message.starts_with("A service depends on that question.")

    admin.send(Server.services.delete(id, Seen.of(inn)))
    admin.send(Server.questions.delete(Seen.of(question)))
    expect admin.send(Server.services.add(inn)) fails e and e.message.contains("has been deleted")
  })
}

test "a service can't need both answers to one question" {
  both = [true, false].map(needs_yes => Condition { question_id: "id", needs_yes })
  expect Conditions.of(both) is none
}

test "a service is added once, even if it's sent again after the server is killed" {
  play(() => {
    admin = signed_in("admin")
    same_call = admin.with_header("idempotency-key", "k1")
    _ = same_call.send(Server.services.add(shelter("Inn")))
    kill()
    start([])
    _ = same_call.send(Server.services.add(shelter("Inn")))
    expect admin.send(Server.services.directory()).services.size == 1
  })
}
