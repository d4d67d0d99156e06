// What several files of tests expect of a cooling.
import ./cooling { Cooling }
import ./survey { holdings }

pub fn expect_targets_met(cooling: Cooling) {
  expect holdings(cooling.settled.owners())[1..] == cooling.targets[1..]
}

pub fn expect_replay_allowed(cooling: Cooling) {
  var board = copy cooling.cracked
  for index, trade in cooling.trades {
    board.trade(trade.cell, trade.taker)
    expect cooling.pieces_after(index + 1) == board.pieces
  }

  expect board == cooling.settled
}
