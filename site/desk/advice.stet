// All that the desk tells a guest, worked out in one place, so that the claims reach from the
// directory and the guest's own answers to what the views draw.
import ../../share/question { Question }
import ../../share/schedule { When }
import ../../share/service { Directory }
import ./guest { Guest }
import ./lemmas
import ./matching { Candidate, Marks, Verdict, with_verdict }
import ./promises { belongs_in, depending_on, is_considered, is_unasked }

pub data Advice {
  suitable: List<Candidate> = [],
  possible: List<Candidate> = [],
  ruled_out: List<Candidate> = [],
  question: Question? = none,
}

pub fn Advice.group(self, verdict: Verdict) -> [Candidate] {
  match verdict {
    :suitable => @suitable
    :possible => @possible
    :ruled_out => @ruled_out
  }
}

pub fn advise(directory: Directory, guest: Guest, marks: Marks, when: When) -> Advice {
  // A panic would leave the screen blank.
  claim never panics

  // Each service that's considered is listed once, in the group where it belongs, and no other is.
  claim every verdict: Verdict {
    result.group(verdict).map(it => it.service) == directory.services.filter(
      it => is_considered(it, guest.kind, directory.services)
        and belongs_in(it, guest, directory.questions, marks, when) == verdict
    )
  }

  // The hours that are given with a service are its own, for that day.
  claim every verdict: Verdict {
    every it in result.group(verdict) {
      it.availability == it.service.details.schedule.availability(when, marks.get(it.service.id))
    }
  }

  // The question is new to the guest, a remaining service depends on it, and no other that's left
  // affects more. The questions stop only when none that's left affects any.
  claim if result.question is some(chosen) {
    directory.questions.has(chosen)
      and is_unasked(chosen, guest, directory)
      and depending_on(chosen, guest, directory, marks, when) > 0
      and every other in directory.questions {
        if is_unasked(other, guest, directory) {
          depending_on(other, guest, directory, marks, when)
            <= depending_on(chosen, guest, directory, marks, when)
        }
      }
  }

  claim if result.question is none {
    every other in directory.questions {
      if is_unasked(other, guest, directory) {
        depending_on(other, guest, directory, marks, when) == 0
      }
    }
  }

  // Once there's a real service, no guest is shown a made-up one, or asked anything for its sake.
  claim if any it in directory.services { not it.is_sample } {
    (every verdict: Verdict {
      every it in result.group(verdict) { not it.service.is_sample }
    })
      and if result.question is some(chosen) {
        any real in directory.services {
          not real.is_sample and any it in real.details.conditions { it.question_id == chosen.id }
        }
      }
  }

  kind = guest.kind else return Advice {}
  candidates = matching.candidates_for(directory.services, kind, marks, when)
  replies = guest.replies(directory.questions)
  proof lemmas.candidates_stand_for_services(directory, guest, marks, when, candidates, replies)
  Advice {
    suitable: with_verdict(candidates, :suitable, replies),
    possible: with_verdict(candidates, :possible, replies),
    ruled_out: with_verdict(candidates, :ruled_out, replies),
    question: matching.next_question(directory.questions, candidates, replies),
  }
}
