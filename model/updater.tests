fn offered(max_postponements: Int = 2) -> Updater {
  var updater = Updater.new(100, max_postponements)
  updater.hear(:update, 0)
  updater
}

test "nothing is downloaded before an offer" {
  var updater = Updater.new(100, 2)
  updater.hear(:wait, 0)
  expect updater.download(100) == 0
}

test "a download resumes, and isn't installed until its last megabyte" {
  var updater = offered()
  expect updater.download(60) == 60 and updater.download(39) == 39
  updater.prompt(1, false, 4)
  expect updater.installed_at is none
  expect updater.download(60) == 1
  updater.prompt(2, false, 4)
  expect updater.installed_at == 2
}

test "a user who always postpones is made to restart after the last allowed time" {
  allowed = each(0, 1, 3)
  var updater = offered(allowed)
  _ = updater.download(100)
  for now in 10..100 { updater.prompt(now, true, 4) }
  expect updater.postponements == allowed and updater.installed_at == 10 + 4 * allowed
}

test "a halt stops a download or a restart, even if an offer follows it" {
  downloaded = each(30, 100)
  var updater = offered()
  _ = updater.download(downloaded)
  updater.hear(:halt, 5)
  updater.hear(:update, 6)
  expect updater.download(100) == 0
  updater.prompt(7, false, 4)
  expect updater.halt_heard_at == 5 and updater.installed_at is none
}
