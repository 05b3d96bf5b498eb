fn kept_for(members: Int, total: Size) -> Int {
  Places.new(total, List.filled_by(members, number => "member{number}")).kept
}

expect kept_for(3, 1000) == 20
expect kept_for(25, 1000) == 20
expect kept_for(26, 1000) == 19
expect kept_for(3, 120) == 20
expect kept_for(3, 119) == 19
expect kept_for(3, 100) == 16
expect kept_for(3, 5) == 0
expect kept_for(0, 1000) == 20

type Member = kaiyo | redwood | moana

fn places_for_three(total: Size) -> Places {
  Places.new(total, Member.all.map(member => Text(member.name)))
}

test "of 100 places, one member can take all but the 16 that are kept for each other" {
  var places = places_for_three(100), id = 0
  for (member, count) in [("kaiyo", 68), ("redwood", 16), ("moana", 16)] {
    for _ in 0..count {
      id += 1
      places.admit(member, id)
    }

    expect places.admit(member, 0) fails :relay_full
  }
}

type Total = Int where 0 <= it <= 20
type Position = Int where 0 <= it <= 20
type Step = dial(Member) | leave(Position)

// The model gives each caller either one of its member's kept places or an open one.
test "places go as a plain count of kept and open ones says" (total: Total, steps: [Step; 60]) {
  var places = places_for_three(total), inside = List<(Member, Int)>()
  kept = total / 2 / 3
  var open = total - 3 * kept
  for id, step in steps {
    match step {
      :dial(member) => {
        needs_open_place = inside.count(((owner, _)) => owner == member) >= kept
        if needs_open_place and open == 0 {
          expect places.admit(member.name, id) fails :relay_full
          continue
        }

        places.admit(member.name, id)
        inside.push((member, id))
        if needs_open_place { open -= 1 }
      }
      :leave(position) => if position < inside.size {
        (member, leaver) = inside.remove(position)
        places.release(member.name, leaver)
        if inside.count(((owner, _)) => owner == member) >= kept { open += 1 }
      }
    }

    expect inside.size <= total
  }
}
