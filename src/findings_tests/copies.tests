// References that are judged for the one copy that a plan makes.
import ../findings { Judgement, scan, trade }
import ../forecast { Forecast }
import ../samples

// The copy swaps the reports' aliases back, and leaves the links out.
fn copy_with_links() -> Forecast {
  samples.planned_forecast(
    samples.tree_of(
      ["Report A.txt", "Report B.txt", "Report C.txt", "Old server@", "Old service", "share@"],
      """
        Report A.txt,REPORT~2.TXT
        Report B.txt,REPORT~1.TXT
        Old server,OLDSER~1
        Old server/Price list.txt,PRICEL~1.TXT
        """,
    )
  )
}

test "with a plan, a reference is judged for that one copy" {
  expect scan(copy_with_links(), "REPORT~2.TXT", trade).only()
    == Judgement { verdict: :safe, expected: :right_file, meant: "Report A.txt" }
  expect scan(copy_with_links(), `D:\TRADE\REPORT~3.TXT`, trade).only()
    == Judgement { verdict: :wrong_file, expected: :wrong_file, could_open: "Report C.txt" }
  expect scan(copy_with_links(), `D:\TRADE\REPORT~4.TXT`, trade).only()
    == Judgement { verdict: :failure, expected: :failure }
}

test "with a plan, a path to a link or through one fails" {
  forecast = copy_with_links()
  failing = Judgement { verdict: :failure, expected: :failure }
  below_link = Judgement { ..failing, meant: "Old server/Price list.txt" }
  expect scan(forecast, "OLDSER~1", trade).only() == Judgement { ..failing, meant: "Old server" }
  expect scan(forecast, each(`OLDSER~1\PRICEL~1.TXT`, `Old server\PRICEL~1.TXT`), trade).only()
    == below_link
  expect scan(forecast, "PRICEL~1.TXT", trade).only()
    == Judgement { ..below_link, guessed_among: 1 }
  expect scan(forecast, `D:\TRADE\share\REPORT~1.TXT`, trade).only() == failing
}

test "with a plan, a path that may go through a link isn't taken for a safe one at the top" {
  path = each(`share\REPORT~1.TXT`, `%BASE%\share\REPORT~1.TXT`)
  expect scan(copy_with_links(), path, trade).only()
    == Judgement { verdict: :not_judged, doubt: :other_folder }
}

fn copy_beside_system_folders() -> Forecast {
  samples.planned_forecast(
    samples.tree_of(
      ["System files/Price list.txt", "System logs"],
      """
        System files,SYSTEM~1
        System files/Price list.txt,PRICEL~1.TXT
        System logs,SYSTEM~2
        $RECYCLE.BIN/Old list.txt,OLDLIS~1.TXT
        """,
      ["$RECYCLE.BIN", "lost+found", "System Volume Information"],
    )
  )
}

test "a path that ends up in a folder that was already there could reach the wrong file" {
  (text, meant, could_open) = each(
    ("SYSTEM~1", "System files", "System Volume Information"),
    (`D:\TRADE\SYSTEM~1\PRICEL~1.TXT`, "System files/Price list.txt", "System Volume Information"),
    (`D:\TRADE\$RECYCLE.BIN\OLDLIS~1.TXT`, "$RECYCLE.BIN/Old list.txt", "$RECYCLE.BIN"),
  )

  expect scan(copy_beside_system_folders(), text, trade).only()
    == Judgement { verdict: :wrong_file, expected: :wrong_file, meant, could_open }
}

test "a folder that was already there isn't what an old path meant" {
  expect scan(copy_beside_system_folders(), `D:\TRADE\LOST_F~1`, trade).only()
    == Judgement { verdict: :wrong_file, expected: :wrong_file, could_open: "lost+found" }
  expect scan(copy_beside_system_folders(), `D:\TRADE\lost+found\REPORT~1.TXT`, trade).only()
    == Judgement { verdict: :not_judged, doubt: :nowhere }
}

test "a path that keeps out of the folders that were already there is safe" {
  text = each("SYSTEM~2", `System files\PRICEL~1.TXT`)
  expect scan(copy_beside_system_folders(), text, trade).only().verdict == :safe
}
