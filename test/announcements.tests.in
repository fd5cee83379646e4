// Tests of README.md's own join, rejoin and change_window. users.sh puts this beside that example.

test "a home that stays connected can announce any window" {
  var driver = Driver()
  id = driver.add_home(Settings { window: 8 })
  for _ in 0..8 { _ = driver.enqueue(id, 1500) }
  for announced in [0, -1] {
    expect change_window(edit driver, id, announced) is none
    expect driver.home(id).settings.window == 8
  }

  expect change_window(edit driver, id, 250) == 64
  home = driver.home(id)
  expect home.settings.window == 64 and home.room() == 56
  expect home.missing().numbers().list() == [0, 1, 2, 3, 4, 5, 6, 7]
  for (announced, window) in [(1, 1), (65, 64), (64, 64)] {
    expect change_window(edit driver, id, announced) == window
    expect driver.home(id).settings.window == window
  }
}

test "a home that joins with 256 has a window of 64, and one that joins with 0 isn't added" {
  var driver = Driver()
  expect join(edit driver, 256) is some(id) and driver.home(id).settings.window == 64
  expect join(edit driver, 0) is none
  expect Int(driver.add_home()) == 1
}

type Way = joins | rejoins | stays

test "any number is refused and changes nothing, or gives the largest window that it allows" (
  announcements: List<(Way, Int)>,
) {
  var driver = Driver(), card = SimulatedCard(seed: 1), homes = 1
  var id = driver.add_home()
  link = Link { snr_db: 12.0 }
  card.connect(id, link)
  for (way, announced) in announcements {
    while driver.enqueue(id, 1500) is not none {}
    before = copy driver.home(id)
    is_taken = match way {
      :joins => if join(edit driver, announced) is some(added) {
        id = added
        homes += 1
        true
      } else {
        false
      }
      :rejoins => rejoin(edit driver, id, announced) == before.missing()
      :stays => change_window(edit driver, id, announced) is not none
    }

    expect is_taken == (announced >= 1)
    home = driver.home(id)
    window = home.settings.window
    if not is_taken {
      expect home.settings == before.settings and home.totals == before.totals
      expect home.missing() == before.missing()
    } else {
      expect window == if announced > 64 { 64 } else { announced }
      if way is :stays { card.set_window(id, window) } else { card.connect(id, link, window) }
    }

    // The home can still be served, and the card checks that its receiver's window is kept.
    _ = driver.enqueue(id, 1500)
    with Card = edit card { expect driver.serve_next() is not none }
  }

  expect Int(driver.add_home()) == homes
}
