// Steps in the proof of advice.stet's claims, which add nothing to what's promised.
import ../../share/open_hours { can_be_visited }
import ../../share/question { Question }
import ../../share/schedule { When }
import ../../share/service { Directory, Service }
import ./guest { Guest }
import ./matching { Candidate, Marks, Replies, Reply, Verdict }
import ./promises {
  belongs_in, depending_on, has_said, is_affected, is_considered, services_affected, verdict_due,
}

// What matching.stet claims of candidates and replies is true of the directory and the guest.
pub proof fn candidates_stand_for_services(
  directory: Directory,
  guest: Guest,
  marks: Marks,
  when: When,
  candidates: [Candidate],
  replies: Replies,
) {
  require candidates.map(it => it.service)
    == directory.services.filter(it => is_considered(it, guest.kind, directory.services))
  require every it in candidates {
    (it.availability is :open_now(_) | :opens_at(_, _))
      == can_be_visited(it.service.details.schedule, marks.get(it.service.id), when)
  }

  require every id: Text {
    every reply: Reply {
      (replies.get(id) == some(reply)) == has_said(guest, directory.questions, id, reply)
    }
  }

  claim every verdict: Verdict {
    candidates.filter(it => verdict_due(it, replies) == verdict).map(it => it.service)
      == directory.services.filter(
        it => is_considered(it, guest.kind, directory.services)
          and belongs_in(it, guest, directory.questions, marks, when) == verdict
      )
  } by {
    same_choice(
      candidates,
      directory.services,
      it => it.service,
      it => is_considered(it, guest.kind, directory.services),
      it => verdict_due(it, replies) == verdict,
      it => belongs_in(it, guest, directory.questions, marks, when) == verdict,
    )
  }

  claim every question: Question {
    services_affected(question, candidates, replies)
      == depending_on(question, guest, directory, marks, when)
  } by {
    same_choice(
      candidates,
      directory.services,
      it => it.service,
      it => is_considered(it, guest.kind, directory.services),
      it => is_affected(it, question, replies),
      service => belongs_in(service, guest, directory.questions, marks, when) != :ruled_out
        and any it in service.details.conditions { it.question_id == question.id },
    )
  }
}

proof fn same_choice(
  candidates: [Candidate],
  services: [Service],
  service_of: fn(Candidate) -> Service,
  is_listed: fn(Service) -> Bool,
  keeps: fn(Candidate) -> Bool,
  wants: fn(Service) -> Bool,
) {
  require candidates.map(service_of) == services.filter(is_listed)
  require every it in candidates { keeps(it) == wants(service_of(it)) }
  claim candidates.filter(keeps).map(service_of)
    == services.filter(it => is_listed(it) and wants(it))
  claim candidates.count(keeps) == services.count(it => is_listed(it) and wants(it))

  filter_then_map(candidates, service_of, keeps, wants)
  filter_twice(services, is_listed, wants)
}

proof fn filter_then_map(
  candidates: [Candidate],
  service_of: fn(Candidate) -> Service,
  keeps: fn(Candidate) -> Bool,
  wants: fn(Service) -> Bool,
) {
  require every it in candidates { keeps(it) == wants(service_of(it)) }
  claim identical(
    candidates.filter(keeps).map(service_of),
    candidates.map(service_of).filter(wants),
  )

  if candidates.size > 0 {
    filter_then_map(candidates[..candidates.size - 1], service_of, keeps, wants)
  }
}

proof fn filter_twice(
  services: [Service],
  first: fn(Service) -> Bool,
  second: fn(Service) -> Bool,
) {
  claim identical(
    services.filter(first).filter(second),
    services.filter(it => first(it) and second(it)),
  )

  if services.size > 0 { filter_twice(services[..services.size - 1], first, second) }
}
