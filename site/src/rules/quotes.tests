import ./town { Address }
import ./weddings { grand_wedding }

const wedding = Wedding { couple: "", venue: :ropeyard, wish: 5 }

fn everywhere(limit: Limit) -> Reach { Reach { limits: List.filled(Address.all.size, limit) } }

fn survey(you: Limit, bruno: Limit, odile: Limit) -> Survey {
  Survey { you: everywhere(you), bruno: everywhere(bruno), odile: everywhere(odile) }
}

// The fee for each height of cake, or 0 for one that's refused.
fn fees(town: Survey, asked: Wedding) -> List<Int> {
  List.filled_by(7, below => town.quote(asked, below + 1)?.fee else 0)
}

test "a matched cake loses a quarter of its fee, and a beaten one loses half" {
  expect fees(survey(4, 2, 1), wedding) == [15, 45, 120, 200, 0, 0, 0]
  expect fees(survey(4, 1, 3), wedding) == [15, 30, 90, 200, 0, 0, 0]
  expect fees(survey(3, 4, 1), wedding) == [15, 30, 60, 0, 0, 0, 0]
}

test "nobody gains by a cake that's taller than the wish" {
  expect fees(survey(6, 7, 1), wedding) == [15, 30, 60, 100, 240, 0, 0]
}

test "the Countess takes seven tiers or nothing" {
  expect fees(survey(6, 1, 1), grand_wedding) == [0, 0, 0, 0, 0, 0, 0]
  expect fees(survey(7, 6, 1), grand_wedding) == [0, 0, 0, 0, 0, 0, 4000]
}
