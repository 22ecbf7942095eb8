import ./drags { designed }
import ./round { Round }

test "the gardener finishes the longest and oddest designs, and the brush never runs low" {
  set_time_limit(120s)
  drags = each<List<List<(Int, Int)>>>(
    [List.filled_by(12, pass => (if pass % 2 == 0 { 200 } else { 800 }, 300))],
    [List.filled_by(700, leg => (300 + leg % 40 * 6, 100 + leg / 40 * 20 + leg % 2 * 6))],
    [[(0, 0), (959, 0), (959, 719), (0, 719)], [(959, 719)], [(150, 600)], [(0, 0)]],
    List.filled_by(40, dot => [(100 + 20 * dot, 100 + dot % 2 * 300)]),
  )

  subject = Subject.own(designed("", drags))
  var round = Round(subject.courtyard()), gardener = subject.gardener()
  while not gardener.is_done() {
    round.step(gardener.next_hand(round))
    expect round.seconds() < 90.0 and round.fullness() > running_low - 0.04
  }
}
