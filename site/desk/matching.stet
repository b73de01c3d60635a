// Sorts services by what a guest has said, and chooses the next question. This runs only in the
// browser. What the claims mean by each word is spelled out apart from the code, in promises.stet.
import ../../share/question { Question }
import ../../share/schedule { Availability, Chance, LocalTime, When }
import ../../share/service { Condition, Kind, Service }
import ./promises {
  is_affected, is_considered, is_contradicted, is_met, services_affected, verdict_due,
}

pub type Reply = yes | no | skipped
pub type Replies = Map<Text, Reply>  // by the question's id

pub type Outcome = met | unmet | unknown

table outcome_of(reply: Reply?, needs_yes: Bool) -> Outcome {
  some(:yes) | true  => :met
  some(:yes) | false => :unmet
  some(:no)  | true  => :unmet
  some(:no)  | false => :met
  _          | _     => :unknown
}

pub type Verdict = suitable | possible | ruled_out

// A service of the kind that the guest needs.
pub data Candidate { service: Service, availability: Availability }

// When each service was last marked full, by its id. These are passed beside the directory, since
// reading them needs the device's time zone.
pub type Marks = Map<Text, LocalTime>

pub fn marks_on(services: [Service]) -> Marks {
  var marks = Marks()
  for service in services {
    if service.mark is some(mark) { marks[service.id] = mark.made() }
  }

  marks
}

pub fn candidates_for(
  services: [Service],
  kind: Kind,
  marks: Marks,
  when: When,
) -> List<Candidate> {
  // Each service that's considered is listed once, in order, with its own hours on that day.
  claim result.map(it => it.service) == services.filter(it => is_considered(it, kind, services))
  claim every it in result {
    it.availability == it.service.details.schedule.availability(when, marks.get(it.service.id))
  }

  offered = services.filter(it => it.details.kind == kind and is_offered(it, services))
  offered.map(service => Candidate(service, marks, when))
}

pub fn Candidate.new(service: Service, marks: Marks, when: When) -> Candidate {
  availability = service.details.schedule.availability(when, marks.get(service.id))
  Candidate { service, availability }
}

// Samples are for practice, so one real service of any kind puts them all aside.
pub fn is_offered(service: Service, services: [Service]) -> Bool {
  not service.is_sample or services.all(it => it.is_sample)
}

// Why a service is suitable, possible or ruled out. `no_way_in` says why there's no time to get
// in, and is none if there is.
pub type Reason =
  | all_met(List<Condition>)
  | not_known(List<Condition>)
  | kept_out(no_way_in: Availability?, unmet: List<Condition>)

pub fn Candidate.reason(self, replies: Replies) -> Reason {
  spec conditions = @service.details.conditions

  // It goes with the service's group, and names all that puts it there and nothing else.
  claim never panics
  claim match result {
    :all_met(met) => verdict_due(self, replies) is :suitable and met == conditions
    :not_known(unknown) => verdict_due(self, replies) is :possible
      and unknown == conditions.filter(it => not is_met(it, replies))
    :kept_out(no_way_in, unmet) => verdict_due(self, replies) is :ruled_out
      and unmet == conditions.filter(it => is_contradicted(it, replies))
      and no_way_in
        == if @availability is :open_now(_) | :opens_at(_, _) { none } else { some(@availability) }
  }

  // No guest is turned away, or left in doubt, with nothing said.
  claim if result is :not_known(unknown) { not unknown.is_empty() }
  claim if result is :kept_out(no_way_in, unmet) { no_way_in is not none or not unmet.is_empty() }

  match @verdict(replies) {
    :suitable => :all_met(@service.details.conditions)
    :possible => :not_known(@conditions_that_are(:unknown, replies))
    :ruled_out => {
      no_way_in: Availability? = if @availability.is_open() { none } else { @availability }
      :kept_out(no_way_in, @conditions_that_are(:unmet, replies))
    }
  }
}

// A guest is told when to come back only if nothing but the time is against them today.
pub fn Candidate.next_chance(self, when: When, replies: Replies) -> Chance? {
  claim if when is :today(now)
      and verdict_due(self, replies) is :ruled_out
      and every it in @service.details.conditions { not is_contradicted(it, replies) } {
    result == @service.details.schedule.next_chance(now)
  } else {
    result is none
  }

  :today(now) = when else return none
  if @availability.is_open() or @has_condition(:unmet, replies) { return none }
  @service.details.schedule.next_chance(now)
}

fn Candidate.conditions_that_are(self, outcome: Outcome, replies: Replies) -> List<Condition> {
  claim if outcome is :unmet {
    result == @service.details.conditions.filter(it => is_contradicted(it, replies))
  }

  claim if outcome is :unknown {
    result == @service.details.conditions.filter(
      it => not is_met(it, replies) and not is_contradicted(it, replies)
    )
  }

  @service.details.conditions.filter(
    it => outcome_of(replies.get(it.question_id), it.needs_yes) == outcome
  )
}

pub fn Candidate.verdict(self, replies: Replies) -> Verdict {
  claim (result is :ruled_out)
    == (not @availability.is_open()
      or any condition in @service.details.conditions { is_contradicted(condition, replies) })
  claim (result is :suitable)
    == (@availability.is_open()
      and every condition in @service.details.conditions { is_met(condition, replies) })

  if not @availability.is_open() or @has_condition(:unmet, replies) { return :ruled_out }
  if @has_condition(:unknown, replies) { :possible } else { :suitable }
}

fn Candidate.has_condition(self, outcome: Outcome, replies: Replies) -> Bool {
  @service.details.conditions.any(
    it => outcome_of(replies.get(it.question_id), it.needs_yes) == outcome
  )
}

pub fn with_verdict(
  candidates: [Candidate],
  verdict: Verdict,
  replies: Replies,
) -> List<Candidate> {
  claim result == candidates.filter(candidate => verdict_due(candidate, replies) == verdict)

  candidates.filter(candidate => candidate.verdict(replies) == verdict)
}

// Whether it's still in the running, and has a condition on this question.
pub fn Candidate.depends_on(self, question: Question, replies: Replies) -> Bool {
  claim result == is_affected(self, question, replies)

  @verdict(replies) != :ruled_out
    and @service.details.conditions.any(condition => condition.question_id == question.id)
}

fn count_affected(question: Question, candidates: [Candidate], replies: Replies) -> Int {
  claim result == services_affected(question, candidates, replies)

  candidates.count(candidate => candidate.depends_on(question, replies))
}

// A tie goes to a question that isn't sensitive, and then to the earliest in the list.
pub fn next_question(
  questions: [Question],
  candidates: [Candidate],
  replies: Replies,
) -> Question? {
  // The question hasn't been put before, a remaining service depends on it, and no other that's
  // left would affect more.
  claim if result is some(chosen) {
    questions.has(chosen)
      and not replies.has(chosen.id)
      and services_affected(chosen, candidates, replies) > 0
      and every other in questions {
        replies.has(other.id)
          or services_affected(other, candidates, replies)
            <= services_affected(chosen, candidates, replies)
      }
  }

  // It stops only when no question that's left could make a difference.
  claim if result is none {
    every other in questions {
      replies.has(other.id) or services_affected(other, candidates, replies) == 0
    }
  }

  var best: Question? = none, most = 0
  for at, question in questions {
    invariant if best is some(so_far) {
      questions.has(so_far)
        and not replies.has(so_far.id)
        and 0 < most == services_affected(so_far, candidates, replies)
    } else {
      most == 0
    }

    invariant every earlier in questions[..at] {
      replies.has(earlier.id) or services_affected(earlier, candidates, replies) <= most
    }

    if replies.has(question.id) { continue }
    affected = count_affected(question, candidates, replies)
    is_gentler = best?.wording.is_sensitive == true and not question.wording.is_sensitive
    if affected > most or (affected == most and is_gentler) { (best, most) = (question, affected) }
  }

  best
}
