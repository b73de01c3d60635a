// Marking and clearing without the page, as anyone could.
import calls { Edit, Seen }
import tasks
import server/scenarios { TestClient, anonymous, kill, start, wait }
import ../share/schedule { Mark }
import ../share/service { Service }
import ./helpers/entries { add_service, mark_on, shelter }
import ./helpers/team { invited, signed_in }
import ./main { play }
import ./marks
import ./samples
import ./services

with scenarios

fn marked(marker: TestClient, id: Str) -> Mark {
  marker.send(Server.marks.mark_full(id))
  mark_on(marker, id) else panic("it has just been marked")
}

test "a mark changes nothing in the entry, and outlasts an edit, a check and a restart" {
  play(() => {
    (admin, vi) = (signed_in("admin"), invited("vi"))
    id = admin.send(Server.services.add(shelter("Inn")))
    before = vi.send(Server.services.one(id))
    wait(1m)
    mark = marked(vi, id)
    expect mark.made_by == "vi" and 0s <= Clock.now() - mark.at < 1s
    expect vi.send(Server.services.one(id)) == Service { ..before, mark }

    _ = admin.send(Server.services.update(id, Edit.of(shelter("Inn"), shelter("Lodge"))))
    admin.send(Server.services.confirm(id, Seen.of(shelter("Lodge"))))
    kill()
    start([])
    expect mark_on(vi, id) == mark
  })
}

test "a newer mark replaces an older one, and is cleared only by someone who has seen it" {
  play(() => {
    (vi, wen) = (invited("vi"), invited("wen"))
    id = add_service(shelter("Inn"))
    first = marked(vi, id)
    wait(1s)
    second = marked([vi, wen][each(0, 1)], id)
    expect vi.send(Server.marks.clear(id, Seen.of(first))) fails e and e.code == "changed_elsewhere"
    expect mark_on(vi, id) == second

    for volunteer in [vi, wen] { volunteer.send(Server.marks.clear(id, Seen.of(second))) }
    expect mark_on(vi, id) is none
  })
}

test "if one volunteer clears a mark just as another marks it again, the new mark stays" {
  play(() => {
    simulate(only: [], () => {
      (vi, wen) = (invited("vi"), invited("wen"))
      id = add_service(shelter("Inn"))
      first = marked(vi, id)
      _ = tasks.map_index(2, i => {
        if i == 0 { return vi.post_call(Server.marks.clear(id, Seen.of(first))) }
        wen.post_call(Server.marks.mark_full(id))
      })

      expect mark_on(vi, id)?.made_by == "wen"
    })
  })
}

test "a visitor can neither mark nor clear" {
  play(() => {
    admin = signed_in("admin")
    id = admin.send(Server.services.add(shelter("Inn")))
    mark = marked(admin, id)
    expect anonymous().send(Server.marks.mark_full(id)) fails e and e.kind is :signed_out
    expect anonymous().send(Server.marks.clear(id, Seen.of(mark))) fails e and e.kind is :signed_out
    expect mark_on(admin, id) == mark
  })
}

// The rules would refuse either deletion if it left a mark behind.
test "a marked service can be deleted, alone or with the samples, and then can't be marked" {
  play(() => {
    admin = signed_in("admin")
    admin.send(Server.samples.load())
    loaded = admin.send(Server.services.directory()).services
    for service in loaded[..2] { _ = marked(admin, service.id) }
    admin.send(Server.services.delete(loaded[0].id, Seen.of(loaded[0].details)))
    admin.send(Server.samples.delete(Seen.of(Map.of(loaded[1..], it => (it.id, it.details)))))
    expect admin.send(Server.marks.mark_full(loaded[0].id)) fails e and e.kind is :not_found
  })
}
