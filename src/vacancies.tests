import random
import ./access
import ./distances { Distances }
import ./floor_plan { Length, Walkway }
import ./samples { Mix, paired_building, people_at, plain_desks }

test "a pod's shortlist has its two nearest vacancies, and any with features that those lack" {
  var desks = plain_desks(7)
  desks[5].is_closed = true
  desks[0].features = ["quiet"]
  walkways = List.filled_by(7, desk => Walkway { from: desk, to: 7, length: Length(20 - desk) })
  office = Office(people_at([6]), desks, Distances(7, 8, walkways), [])
  vacancies = Vacancies(office, access.first_plan(office, 0))
  expect vacancies.shortlists == [[4, 3, 0]] and vacancies.gaps == [[33]]
}

test "vacancies that follow swaps are those that are found afresh" (seed: Int, size: u8) {
  count = 2 + size % 100
  office = paired_building(seed, count, Mix { closes_desks: true })
  var plan = access.first_plan(office, count), rng = random.new(seed)
  var vacancies = Vacancies(office, plan)
  for _ in 0..20 {
    (a, b) = (Size(rng.below(count)), Size(rng.below(count)))
    earlier = copy plan
    if a == b or not plan.swap(a, b) { continue }
    vacancies.follow(proof_only(earlier), plan, [a, b])
    afresh = Vacancies(office, plan)
    expect vacancies.shortlists == afresh.shortlists and vacancies.gaps == afresh.gaps
    for block, least in vacancies.least_gaps { expect least <= afresh.least_gaps[block] }
  }
}
