// The tin, and what a mealworm does for a bird. Feeding from the page is in feed_button.tests.
import ./flock { packed }
import ./motion { tick }
import ./strength { Strength }
import ./warblers { Warbler }
import ./world { Move, Seed, Wait, World, make_move, settled_world }

test "a mealworm adds 5 a second for just four seconds, on top of resting, to its own bird" {
  var trial = packed()
  trial.flock.give_mealworm(:parula)
  trial.run(2 * 240)
  expect trial.flock.bird(:parula).strength == Strength(51)
  trial.run(2 * 240 - 1)
  expect trial.flock.is_eating(:parula)
  trial.run(1)
  expect trial.flock.bird(:parula).strength == Strength(62) and not trial.flock.is_eating(:parula)
  trial.run(2 * 240)
  for bird in trial.flock.birds {
    expect bird.strength == Strength(if bird.warbler == :parula { 63 } else { 43 })
  }
}

test "a bird that reaches 100 finishes its mealworm, and the rest is wasted" {
  var trial = packed()
  trial.set_strength(:parula, Strength(95))
  trial.flock.give_mealworm(:parula)
  trial.run(240)
  expect trial.flock.bird(:parula).strength == Strength(100) and trial.flock.is_eating(:parula)
  trial.run(3 * 240)
  expect trial.flock.bird(:parula).strength == Strength(100)
  expect trial.flock.bird(:parula).mealworm == 0
}

test "a bird that's out of reach or flying holds its mealworm, and tires as ever" {
  var trial = packed()
  trial.flock.give_mealworm(:blackpoll)
  trial.stretch(:blackpoll)
  trial.run(60)
  expect trial.flock.bird(:blackpoll).strength.parts == 40 * 480 - 480 / 4
  expect trial.flock.bird(:blackpoll).mealworm == 960 and not trial.flock.is_eating(:blackpoll)

  trial.jolt(:parula)
  trial.run(1)
  trial.set_strength(:parula, Strength(42))
  trial.flock.give_mealworm(:parula)
  trial.run(2 * 240)
  expect trial.flock.bird(:parula).strength == Strength(38)
  expect trial.flock.bird(:parula).mealworm == 960 and not trial.flock.is_eating(:parula)
}

test "a bird that flies on takes its mealworm along, and its newcomer has none" {
  var trial = packed()
  trial.set_strength(:ovenbird, Strength(80))
  trial.flock.give_mealworm(:ovenbird)
  trial.jolt(:ovenbird)
  trial.run(15 * 240)
  expect trial.flock.bird(:ovenbird).mealworm == 959
  trial.run(1)
  newcomer = trial.flock.bird(:ovenbird)
  expect newcomer.mealworm == 0 and newcomer.strength == Strength(10)
}

test "feeding isn't handling the line, so a fed flock that a gale sees off earns nothing" {
  var world = settled_world(:calm, 100, 0)
  _ = world.advance(60.0)
  world.set_sea(:gale)
  for warbler in Warbler.all {
    _ = world.feed(warbler)
    _ = world.advance(1.0)
  }

  expect world.flock.birds.any(bird => bird.has_flown_on())
  expect world.logbook.feats.size == 0 and world.logbook.seen_off.size == 0
}

// A bird's accounts, kept from the rules alone. Its strength is in 480ths of a point.
data Account { strength: Int = 40 * 480, ticks_to_eat: Int = 0 }

// A world beside the accounts that it should agree with.
data Ledger { world: World, accounts: List<Account> = List.filled(12, Account {}), given: Int = 0 }

fn Ledger.feed(edit self, warbler: Warbler) {
  edit account = @accounts[Int(warbler)]
  is_refused = @given == 12
    or account.ticks_to_eat > 0
    or account.strength == 100 * 480
    or @world.flock.activity(warbler) == :flown_on
  expect @world.feed(warbler) == not is_refused
  if not is_refused {
    account.ticks_to_eat = 4 * 240
    @given += 1
  }

  expect @world.tin == 12 - @given
}

fn Ledger.wait(edit self, ticks: Int) {
  for _ in 0..ticks {
    before = Warbler.all.map(warbler => @world.flock.activity(warbler))
    _ = @world.advance(tick)
    for i, bird in @world.flock.birds {
      edit account = @accounts[i]
      match before[i] {
        :flown_on => if not bird.has_flown_on() { account = Account { strength: 10 * 480 } }
        :circling | :waiting | :landing => account.strength -= 4
        :steady | :out_of_reach => account.perch(bird.posture.is_steady())
      }

      account.strength = account.strength.clamp(0, 100 * 480)
      expect bird.strength.parts == account.strength and bird.mealworm == account.ticks_to_eat
    }
  }
}

fn Account.perch(edit self, is_still: Bool) {
  @strength += if is_still { 1 } else { -2 }
  if is_still and @ticks_to_eat > 0 {
    @strength += 20 * 480 / (4 * 240)
    @ticks_to_eat -= 1
  }
}

test "strength and the tin agree with a ledger, whoever is fed amid whatever mischief" (
  rounds: [(Move, [Warbler; 3], Wait); 7],
  are_nearly_rested: Bool,
  seed: Seed,
) {
  set_time_limit(120s)
  var ledger = Ledger { world: World(:calm, seed) }
  if are_nearly_rested { ledger.wait(76 * 240) }
  for (move, warblers, seconds) in rounds {
    for warbler in warblers { ledger.feed(warbler) }
    make_move(edit ledger.world, move)
    ledger.wait(seconds * 240)
  }
}

test "a bird that's unseated in mid-meal finishes it once it's back" {
  var ledger = Ledger { world: World(:calm, each(0..3)) }
  ledger.feed(:redstart)
  ledger.world.pluck(570, :hard)
  ledger.wait(4 * 240)
  expect ledger.world.flock.activity(:redstart) == :circling
  expect ledger.world.flock.bird(:redstart).mealworm > 0
  ledger.feed(:redstart)
  ledger.wait(20 * 240)
  expect ledger.world.flock.bird(:redstart).mealworm == 0 and ledger.world.tin == 11
}

test "a bird that has flown on can't be fed, and its newcomer can be on its way in" {
  var ledger = Ledger { world: World(:calm, 0) }
  ledger.wait(82 * 240)
  ledger.world.pluck(570, :hard)
  while not ledger.world.flock.bird(:redstart).has_flown_on() { ledger.wait(1) }
  ledger.feed(:redstart)
  expect ledger.world.tin == 12
  ledger.wait(15 * 240)
  ledger.feed(:redstart)
  expect ledger.world.tin == 11
  ledger.wait(20 * 240)
  expect ledger.world.flock.bird(:redstart).strength.condition() == :tired
}
