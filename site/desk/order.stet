// The order in which a group's services are listed.
import ../../share/schedule { When }
import ./matching { Candidate, Replies }

// The directory comes in the order of its names, and ties stay that way.
pub fn soonest_first(group: [Candidate], when: When, replies: Replies) -> List<Candidate> {
  // No service is lost or repeated.
  claim is_permutation(result, group)

  group.sorted_by(it => place_of(it, when, replies))
}

fn place_of(candidate: Candidate, when: When, replies: Replies) -> (Int, Int) {
  if candidate.verdict(replies) is :ruled_out {
    chance = candidate.next_chance(when, replies) else return (1, 0)
    return (0, chance.begins())
  }

  :opens_at(some(opens), _) = candidate.availability else return (0, 0)
  is_after_midnight = when is :today(now) and opens < now.clock
  (if is_after_midnight { 2 } else { 1 }, opens.ms_since_midnight())
}
