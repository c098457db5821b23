// Who needs a fact, and how soon.
import ./timing { Minutes }

pub type Allowance = Minutes where 0.1 <= it <= 1_440.0, "Allow from 0.1 to 1,440 minutes."

// `id` only tells the rows of a fact's form apart, since the person in one can be changed.
pub data Need { key id: Int, person: Text, minutes: Allowance }

// A fact keeps its needs as they were entered, and they're listed in this order everywhere.
pub fn shortest_first(needs: [Need]) -> List<Need> {
  claim is_shortest_first(result, needs)
  claim every need in result { needs.has(need) }
  claim every need in needs { result.has(need) }

  needs.sorted_by(need => need.minutes)
}

// Each need is listed once, and ties stay in the order entered.
pub spec fn is_shortest_first(listed: [Need], entered: [Need]) -> Bool {
  (every i in 1..listed.size { listed[i - 1].minutes <= listed[i].minutes })
    and keeps_ties(listed, entered, (a, b) => a.minutes < b.minutes)
}

test "the shortest allowance comes first, and ties stay in the order entered" {
  needs = [
    Need { id: 4, person: "eli", minutes: 10.0 },
    Need { id: 3, person: "dee", minutes: 2.0 },
    Need { id: 2, person: "cy", minutes: 1.5 },
    Need { id: 1, person: "bo", minutes: 2.0 },
  ]

  expect shortest_first(needs).map(need => need.person) == ["cy", "dee", "bo", "eli"]
}
