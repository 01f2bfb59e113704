import ./samples
import ./tree { top }

test "the expected copy takes the names in the tree's order" {
  forecast = samples.forecast(["Report B.txt", "Report A.txt", "report~2.txt"], "")
  expect forecast.expected_holder(top, "REPORT~1.TXT") == 1
  expect forecast.expected_holder(top, "REPORT~2.TXT") == 2  // The short name came too late.
  expect forecast.expected_holder(top, "REPORT A.TXT") == 2
  expect forecast.expected_holder(top, "REPORT~3.TXT") is none
}

test "an alias is only certain if nothing else can take it" {
  forecast = samples.forecast(["Report A.txt", "Report B.txt", "Ledger 1.dbf", "x~1"], "")
  expect not forecast.always_opens("REPORT~1.TXT", 1)
  expect forecast.always_opens("REPORT A.TXT", 1)
  expect forecast.always_opens("LEDGER~1.DBF", 3)
  expect not forecast.always_opens("LEDGER~2.DBF", 3)
  expect forecast.always_opens("X~1", 4)
}

test "a file that's gone is never opened" {
  forecast = samples.forecast(["Report B.txt"], "Report A.txt,REPORT~1.TXT")
  gone = samples.id_of(forecast, "Report A.txt")
  expect not forecast.always_opens(each("REPORT~1.TXT", "REPORT A.TXT"), gone)
  expect forecast.expected_holder(top, "REPORT A.TXT") is none
}
