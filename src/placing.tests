import ./mentions
import ./samples

// Places the one path in this text, as if it were in a settings file in the folder north.
fn where_is(text: Str, roots: [Text] = []) -> Text {
  forecast = samples.forecast(
    ["Report top.txt", "north/Report north.txt", "south/Report south.txt", "south/Ledger one.dbf"],
    """
      Report top.txt,REPORT~1.TXT
      north/Report north.txt,REPORT~1.TXT
      south/Report south.txt,REPORT~1.TXT
      south/Ledger one.dbf,LEDGER~1.DBF
      """,
  )

  atlas = Atlas.new(forecast, roots)
  [mention] =
    mentions.find_all(forecast.rule, atlas.vocabulary, text) else panic("there's one path")
  match atlas.place(forecast, mention, samples.id_of(forecast, "north")) {
    :placed(route) => target_name(forecast, route)
    :adrift(names) => {
      targets = atlas.guess(forecast, names).map(route => target_name(forecast, route))
      if targets.is_empty() { "nowhere" } else { "guessed {targets.join(", ")}" }
    }
    :outside_roots => "outside"
    :cancelled => "cancelled"
    :nowhere => "nowhere"
  }
}

fn target_name(forecast: Forecast, route: Route) -> Text {
  if route.target() is some(id) { forecast.tree.nodes[id].name } else { "unrecorded" }
}

test "a relative path starts in its settings file's folder" {
  expect where_is(each(`REPORT~1.TXT`, `.\REPORT~1.TXT`, `x\..\REPORT~1.TXT`)) == "Report north.txt"
  expect where_is(`..\REPORT~1.TXT`) == "Report top.txt"
  expect where_is(`..\SOUTH\REPORT~1.TXT`) == "Report south.txt"
}

test "a root says exactly where the top was" {
  roots: List<Text> = [`d:\Trade Files\`, `\\server\trade`, `C:\PROGRA~1\Trade`]
  expect where_is(`D:\Trade Files\south\REPORT~1.TXT`, roots) == "Report south.txt"
  expect where_is(each(`\\SERVER\trade\REPORT~1.TXT`, `C:\PROGRA~1\Trade\REPORT~1.TXT`), roots)
    == "Report top.txt"
  expect where_is(`D:\Trade Files\REPORT~2.TXT`, roots) == "unrecorded"
  expect where_is(`D:\Trade Files\east\REPORT~1.TXT`, roots) == "nowhere"
  expect where_is(each(`D:\Other\REPORT~1.TXT`, `C:\PROGRA~1\Trade\south`), roots) == "outside"
}

test "of two roots that both begin a path, the longer one counts" {
  roots: List<Text> = each([`D:\`, `D:\south`], [`D:\south`, `D:\`])
  expect where_is(`D:\south\REPORT~1.TXT`, roots) == "Report top.txt"
  expect where_is(`D:\north\REPORT~1.TXT`, roots) == "Report north.txt"
}

test "a root with no drive only places a path that's written with it" {
  roots: List<Text> = [`\south`]
  expect where_is(`\south\x\..\REPORT~1.TXT`, roots) == "Report top.txt"
  expect where_is(each(`%X%\south\REPORT~1.TXT`, `/ftmp\..\south\REPORT~1.TXT`), roots)
    == "guessed Report south.txt"
}

test "any other path is guessed from its names" {
  expect where_is(`LEDGER~1.DBF`) == "guessed Ledger one.dbf"
  expect where_is(each(`%DIR%\REPORT~1.TXT`, `T:\REPORT~1.TXT`))
    == "guessed Report top.txt, Report north.txt, Report south.txt"
  expect where_is(each(`D:\TRADE\south\REPORT~1.TXT`, `..\..\TRADE\south\REPORT~1.TXT`))
    == "guessed Report south.txt"
}

test "an alias that the table doesn't have isn't guessed at" {
  expect where_is(each(`REPORT~2.TXT`, `HEAD~1`, `C:\PROGRA~1\x`, `A~1\..`)) == "nowhere"
}
