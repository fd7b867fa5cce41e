import ../../share/money { Sum, Usd }
import ../../src/amendments { Proposal }

// There are few sums, so that many are tied.
type Thousands = Int where 1 <= it <= 4
data Drawn { thousands: Thousands, is_from_roof: Bool, marks: [Bool; 6] }

fn listed(drawn: [Drawn]) -> List<Listed> {
  List.filled_by(drawn.size, i => Listed {
    number: i + 1,
    proposal: Proposal {
      from_id: if drawn[i].is_from_roof { "roof" } else { "music" },
      to_id: "youth",
      sum: Sum(Usd.units(drawn[i].thousands * 100_000)),
      reason: "Camp",
    },
    proposer: "Ann",
    from_name: "Music",
    to_name: "Youth",
    movable: 10_000,
    alternatives: [1, 2, 3, 4, 5, 6].filter(
      n => n != i + 1 and drawn[max(i, n - 1)].marks[min(i, n - 1)]
    ),
    may_change: false,
  })
}

// Whether these are the rivals to count, going by which are alternatives and not by any order of
// work. Just one choice of them is.
fn are_right(named: [Listed], own: Listed, all: [Listed]) -> Bool {
  all.all(it => {
    is_rival = it.number != own.number
      and it.proposal.from_id == own.proposal.from_id
      and not own.alternatives.has(it.number)
    is_shut_out = named.any(other => {
      other.alternatives.has(it.number)
        and (other.proposal.sum, -other.number) > (it.proposal.sum, -it.number)
    })

    named.has(it) == (is_rival and not is_shut_out)
  })
}

test "a warning counts just the right rivals, in order, and never two alternatives" (
  drawn: [Drawn; 6],
) {
  all = listed(drawn)
  choices = List.filled_by(64, bits => all.filter(it => (bits >> (it.number - 1)) & 1 == 1))
  for own in all {
    named = counted(rivals_of(own, all))
    for it in named + [own] {
      expect not named.any(other => it.alternatives.has(other.number))
    }

    expect choices.filter(it => are_right(it, own, all)) == [named]
  }
}
