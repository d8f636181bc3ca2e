fn date(text: Str) -> Date { parse(text) else panic("not a date") }

test "a date may be spelled in several ways" {
  expect date(each("8 May", "8may", " 08  MAY ", "٨ May")).is_same_day(date("8 May"))
  expect not date(each("9 May", "8 Jun")).is_same_day(date("8 May"))
}

test "a date needs a day and a month" {
  expect parse(each("", "12", "May", "0 May", "32 May", "2027-05-12", "12/5")) is none
  expect parse("99999999999999999999999 May") is none
}

test "dates follow each other in either calendar" {
  expect date("13 May").can_follow(date("12 May"))
  expect date("1 Jun").can_follow(date("31 May"))
  expect date("1 ذو الحجة").can_follow(date("29 ذو القعدة"))
  expect not date(each("12 May", "14 May", "13 Jun", "1 Jun")).can_follow(date("12 May"))
}
