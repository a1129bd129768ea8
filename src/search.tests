import random

const keep = Totals { cost: 0, pulls: 0, drop: 10 }

fn pull(cost: Cents, drop: i128) -> Totals { Totals { cost, pulls: 1, drop } }

test "the cheapest way needn't use the choice that's the best value" {
  menus: List<Menu> = [[keep, pull(6, 3)], [keep, pull(5, 5)], [keep, pull(5, 5)]]
  expect cheapest(menus, 30) == [0, 0, 0]
  expect cheapest(menus, 23) == [1, 0, 0]
  expect cheapest(menus, 20) == [0, 1, 1]
  expect cheapest(menus, 13) == [1, 1, 1]
  expect cheapest(menus, 12) is none
}

test "a tie goes to fewer pulls, then to less drop, then to the earlier choice in the last menu" {
  expect cheapest([[keep, pull(4, 6)], [keep, pull(2, 7)], [keep, pull(2, 7)]], 26) == [1, 0, 0]
  expect cheapest([[keep, pull(4, 6)], [keep, pull(4, 5)]], 16) == [0, 1]
  expect cheapest([[keep, pull(4, 6)], [keep, pull(4, 6)]], 16) == [1, 0]
}

test "there's no way if a menu is empty" { expect cheapest([[keep], []], 100) is none }

// Tries every way, counting through them with the last menu as the highest digit.
fn by_trying_all(menus: [Menu], max_drop: i128) -> List<Size>? {
  var count = 1, ways = List<((Cents, Int, i128), List<Size>)>()
  for menu in menus { count *= menu.size }
  for number in 0..count {
    var rest = number, picks = List<Size>(), chosen = List<Totals>()
    for menu in menus {
      picks.push(rest % menu.size)
      chosen.push(menu[rest % menu.size])
      rest /= menu.size
    }

    drop = chosen.sum(choice => choice.drop)
    rank = (chosen.sum(choice => choice.cost), chosen.sum(choice => choice.pulls), drop)
    if drop <= max_drop { ways.push((rank, picks)) }
  }

  (try ways.min_by(way => way.0)).1
}

// With few values there are many ties, and with many there are close calls.
test "the search agrees with trying every way" (seed: u64) {
  var rng = random.new(seed)
  for _ in 0..20 {
    costs = [2, 5, 1000][rng.below(3)]
    drops = [2, 5, 1_000_000][rng.below(3)]
    menus = List.filled_by(rng.below(7), _ => List.filled_by(1 + rng.below(4), _ => {
      Totals { cost: rng.below(costs), pulls: rng.below(2), drop: rng.below(drops) }
    }))

    max_drop = rng.below(1 + menus.size * drops / 2)
    expect cheapest(menus, max_drop) == by_trying_all(menus, max_drop)
    expect can_fit(menus, max_drop) == (by_trying_all(menus, max_drop) is not none)
  }
}

test "a cent may be worth less than any drop, and the totals may be vast" {
  vast = i128(1) << 115
  menus: List<Menu> = [[keep, pull(vast + 1, 3)], [keep, pull(vast, 5)], [keep, pull(vast + 2, 5)]]
  max_drop = each(12, 13, 18, 20, 23, 25, 30, vast)
  expect cheapest(menus, max_drop) == by_trying_all(menus, max_drop)
}

// The costs and the pulls that can be reached are few, so this keeps the best way to each of them.
fn by_every_cost(menus: [Menu], max_drop: i128) -> List<Size>? {
  var ways = Map<(Cents, Int), (i128, List<Size>)>()
  ways[(0, 0)] = (0, [])
  for menu in menus {
    var longer = Map<(Cents, Int), (i128, List<Size>)>()
    for (cost, pulls), (drop, last_first) in ways {
      for pick, choice in menu {
        key = (cost + choice.cost, pulls + choice.pulls)
        way: (i128, List<Size>) = (drop + choice.drop, [pick] + last_first)
        if not (longer.get(key) is some(other) and other < way) { longer[key] = way }
      }
    }

    ways = longer
  }

  allowed = ways.entry_list().filter(entry => entry.value.0 <= max_drop)
  (try allowed.min_by(entry => entry.key)).value.1.reversed()
}

// As with real wire, each size costs more and saves less than the one before.
test "the search agrees with a table of every cost, on long circuits" (seed: u64) {
  var rng = random.new(seed)
  labor = rng.below(3)
  currents = 1 + rng.below(3)
  menus = List.filled_by(8 + rng.below(9), _ => {
    length = rng.below(4)
    drop = 1000 * length * (1 + rng.below(currents))
    List.filled_by(4, size => {
      if size == 0 { Totals { ..keep, drop } } else { pull(length * size + labor, drop >> size) }
    })
  })

  max_drop = menus.sum(menu => menu[0].drop) * rng.below(100) / 100
  expect cheapest(menus, max_drop) == by_every_cost(menus, max_drop)
}
