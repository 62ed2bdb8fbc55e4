import ./helpers { SiteNumber, Whim, acted_on, spelled }

test "tries are listed by time, and within a minute in the order made" {
  expect spelled("9.reload.mx-2,9.copy.web-1,0.fix.cdn-2,87840.copy.mx-2,9.copy.mx-2").spelling()
    == "0.fix.cdn-2,9.reload.mx-2,9.copy.web-1,9.copy.mx-2,87840.copy.mx-2"
}

test "removing one of two tries that are alike leaves the other in its place" {
  var all = spelled("9.reload.mx-2,9.copy.mx-2,9.reload.mx-2")
  all.remove(2)
  expect all.spelling() == "9.reload.mx-2,9.copy.mx-2"
}

test "there's room for twenty" {
  twenty = List.filled(20, Text("5.copy.mx-2")).join(",")
  expect spelled(twenty).list.size == 20 and parse("{twenty},5.copy.mx-2") is none
}

test "one bad try spoils them all" {
  bad = each(
    "",
    "x",
    "5.copy",
    "5.copy.mx-2.mx-2",
    ".copy.mx-2",
    "5.copy.mx-9",
    "5.renew.mx-2",
    "-1.copy.mx-2",
    "87841.copy.mx-2",
    "99999999999999999999.copy.mx-2",
    "5.copy.mx-2/",
  )
  expect parse("5.copy.mx-2,{bad}") is none and parse("{bad},5.copy.mx-2") is none
}

test "any tries read back as they were written" (whims: List<Whim>, site: SiteNumber) {
  all = acted_on(whims, site)
  expect parse(all.spelling()) == all
}

test "a server's last try is the last up to the minute, or its very last if they're all ahead" {
  all = spelled("5.copy.mx-1,7.copy.mx-2,7.fix.mx-2,9.reload.mx-2,9.copy.web-2")
  mx_2 = Pick { site: 2, seat: 1 }
  expect [6, 7, 8, 9, 10].map(now => all.last_on(mx_2, now)) == [3, 2, 2, 3, 3]
  expect all.last_on(Pick { site: 2, seat: 2 }, 10) is none and Tries().last_on(mx_2, 10) is none
}
