test "each singer leads three verses in turn" {
  var rota = Rota(), leaders = ""
  for name in ["a", "b", "c", "a"] { rota.enter(name) }
  for _ in 0..10 {
    rota.begin_verse()
    leaders.add(rota.leader() else "-")
  }

  expect leaders == "aaabbbccca"
}

test "when the leader goes, the next in line gets a whole turn" {
  var rota = Rota(), leaders = ""
  for name in ["a", "b", "c"] { rota.enter(name) }
  for _ in 0..2 { rota.begin_verse() }
  rota.withdraw("a")
  expect rota.leader() == "b"
  for _ in 0..4 {
    rota.begin_verse()
    leaders.add(rota.leader() else "-")
  }

  expect leaders == "bbbc"
}

type Rival = a | b | c
type Move = enter(Rival) | withdraw(Rival) | begin_verse

test "however others come and go, a singer who stays gets to lead" (moves: [Move]) {
  var rota = Rota(), verses_waited = 0
  for name in ["a", "b", "c", "patient"] { rota.enter(name) }
  for move in moves + List.filled(10, Move.begin_verse) {
    match move {
      :enter(rival) => rota.enter(rival.name)
      :withdraw(rival) => rota.withdraw(rival.name)
      :begin_verse => {
        rota.begin_verse()
        verses_waited += 1
      }
    }

    if rota.leader() == "patient" { return }
    expect verses_waited <= 3 * verses_per_turn
  }
}
