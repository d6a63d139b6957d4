test "the region's disease spreads, and no herd grows" {
  [:snapshots(days)] = region_study(herds: 8) else panic("the study is one run")
  expect days.size == 100
  expect days[99].counts.chunks(3).all(herd => herd.sum() <= 200)
  expect days[99].counts.chunks(3).filter(herd => herd[2] > 0).size > 5
}

test "one run of the shop in ten keeps its history, and the rest keep a snapshot for each day" {
  outcomes = shop_study(runs: 10)
  expect outcomes[..9].all(it => it is :snapshots(days) and days.size == 30)
  expect outcomes[9] is :history(history)
    and history.happenings.count(it => it.cause is :interrupted(_)) == 60
}
