// Raising, withdrawing and closing flags without the page, as anyone could.
import calls { Seen }
import tasks
import server/scenarios { anonymous, stored_rows }
import ../share/flag { Remark }
import ./flags
import ./helpers/entries { Flagged, details_of, set_up_flag, shelter }
import ./helpers/team { invited }
import ./main { play }
import ./services

with scenarios

test "a flag changes nothing about its service, and only its writer and coordinators get its note" {
  play(() => {
    Flagged { admin, vi, inn_id, .. } = set_up_flag()
    expect details_of(vi, inn_id) == shelter("Inn")
    seen = [vi, admin, invited("wen")].flat_map(reader => reader.send(Server.flags.open()))
    expect seen.map(flag => flag.note is not none) == [true, true, false]
    expect seen.map(flag => flag.may_withdraw) == [true, false, false]
    expect anonymous().send(Server.flags.open()) fails e and e.kind is :signed_out
    expect anonymous().send(Server.flags.raise(inn_id, :gone, "")) fails e and e.kind is :signed_out
  })
}

test "a volunteer can't close a flag, or withdraw one that's closed or someone else's" {
  play(() => {
    Flagged { admin, vi, flag_id, .. } = set_up_flag()
    expect vi.send(Server.flags.close(flag_id, :corrected, "")) fails e and e.kind is :forbidden
    expect invited("wen").send(Server.flags.withdraw(flag_id)) fails e and e.kind is :forbidden
    admin.send(Server.flags.close(flag_id, :corrected, ""))
    expect vi.send(Server.flags.withdraw(flag_id)) fails e
      and e.message == "A coordinator has already closed that flag."
  })
}

test "nobody has the same flag open twice, but someone else can raise it too" {
  play(() => {
    Flagged { admin, vi, inn_id, flag_id } = set_up_flag()
    again = Server.flags.raise(inn_id, :hours, "")
    expect vi.send(again) fails e and e.message.starts_with("You've already flagged that")
    _ = invited("wen").send(again)
    admin.send(Server.flags.close(flag_id, :was_right, ""))
    _ = vi.send(again)
    expect admin.send(Server.flags.open()).map(it => it.flag.raised_by) == ["wen", "vi"]
  })
}

type Ending = closed | withdrawn | service_deleted

test "a note is deleted however its flag ends" {
  play(() => {
    Flagged { admin, vi, inn_id, flag_id } = set_up_flag()
    expect stored_rows().any(row => row.value.contains("locked"))
    match each(Ending.closed, Ending.withdrawn, Ending.service_deleted) {
      :closed => admin.send(Server.flags.close(flag_id, :corrected, ""))
      :withdrawn => vi.send(Server.flags.withdraw(flag_id))
      :service_deleted => admin.send(Server.services.delete(inn_id, Seen.of(shelter("Inn"))))
    }

    expect not stored_rows().any(row => row.value.contains("locked"))
    expect admin.send(Server.flags.open()).is_empty()
  })
}

test "a service that has just been deleted can't be flagged, and nor can its flag be closed" {
  play(() => {
    Flagged { admin, vi, inn_id, flag_id } = set_up_flag()
    admin.send(Server.services.delete(inn_id, Seen.of(shelter("Inn"))))
    expect vi.send(Server.flags.raise(inn_id, :gone, "")) fails e
      and e.message == "That service is no longer in the directory."
    expect admin.send(Server.flags.close(flag_id, :corrected, "")) fails e and e.kind is :not_found
  })
}

test "if two coordinators close a flag while its writer withdraws it, just one of them succeeds" {
  play(() => {
    simulate(only: [], () => {
      Flagged { admin, vi, flag_id, .. } = set_up_flag()
      racing = [
        admin.new_call(Server.flags.close(flag_id, :corrected, "")),
        invited("cora", :coordinator).new_call(Server.flags.close(flag_id, :was_right, "")),
        vi.new_call(Server.flags.withdraw(flag_id)),
      ]

      statuses = tasks.map_index(racing.size, i => racing[i].send().status())
      expect statuses.count(status => status == 200) == 1 and statuses.all(status => status < 500)
    })
  })
}

test "a flag is saved once with its note, even if the server crashes or its disk fails" {
  set_time_limit(2m)
  play(() => {
    Flagged { admin, vi, inn_id, .. } = set_up_flag()
    same_call = vi.with_header("idempotency-key", "k1")
    raising = Server.flags.raise(inn_id, :contact, "It has moved.")
    _ = simulate(() => same_call.post_call(raising))
    _ = same_call.send(raising)
    expect admin.send(Server.flags.open()).filter_map(flag => flag.note)
      == ["The door was locked at eight.", "It has moved."]
  })
}

test "only the last fifty closed flags are listed, with the latest first" {
  play(() => {
    Flagged { admin, vi, inn_id, .. } = set_up_flag()
    for number in 1..=51 {
      id = vi.send(Server.flags.raise(inn_id, :gone, ""))
      admin.send(Server.flags.close(id, :was_right, Remark.of("{number}") else never))
    }

    replies = vi.send(Server.flags.recently_closed()).map(closed => closed.reply)
    expect replies.size == 50 and replies[0] == "51" and replies[49] == "2"
  })
}
