import ./model
import ./samples
import ./tree { top }

fn describe(forecast: Forecast, arrival: Arrival) -> Text {
  match arrival {
    :right_file => "right"
    :wrong_file(id) => forecast.tree.path(id)
    :nothing => "nothing"
  }
}

fn route_of(forecast: Forecast, path: Str) -> Route? {
  follow(forecast, top, path.split('/').map(name => Text(name)))
}

// Returns the worst arrival and the expected one.
fn judge(forecast: Forecast, path: Str) -> (Text, Text) {
  route = route_of(forecast, path) else panic("the path has an alias")
  (describe(forecast, route.worst(forecast)), describe(forecast, route.expected(forecast)))
}

fn clients() -> Forecast {
  samples.forecast(
    [
      "Client Ann/both.dbf",
      "Client Ann/mine.dbf",
      "Client Bob/both.dbf",
      "Ledger one/Annual B.txt",
    ],
    """
      Client Ann,CLIENT~2
      Client Bob,CLIENT~1
      Ledger one,LEDGER~1
      Ledger one/Annual A.txt,ANNUAL~1.TXT
      Ledger one/Annual B.txt,ANNUAL~2.TXT
      """,
  )
}

test "a rival folder is only silently wrong if it has the rest of the path" {
  expect judge(clients(), "client~2/both.dbf") == ("Client Bob/both.dbf", "Client Bob/both.dbf")
  expect judge(clients(), "client~2/mine.dbf") == ("nothing", "nothing")
}

test "a path to a file that's yet to be written is judged by its folder" {
  expect judge(clients(), "CLIENT~2/new.log") == ("Client Bob", "Client Bob")
  expect judge(clients(), "LEDGER~1/new.log") == ("right", "right")
}

test "a gap in the numbers closes up" {
  expect judge(clients(), "LEDGER~1/ANNUAL~2.TXT") == ("nothing", "nothing")
  expect judge(clients(), "LEDGER~1/ANNUAL~1.TXT").0 == "Ledger one/Annual B.txt"
}

test "whatever an unrecorded alias opens may be wrong" {
  forecast = samples.forecast(["Client Ann"], "")
  expect judge(forecast, "CLIENT~1") == ("Client Ann", "Client Ann")
  expect judge(forecast, "CLIENT~2") == ("nothing", "nothing")
}

test "a link may hide anything" {
  forecast =
    samples.forecast(["Client Ann/a", "Client Bob@"], "Client Ann,CLIENT~1\nClient Bob,CLIENT~2")
  expect judge(forecast, "CLIENT~1/a") == ("Client Bob", "right")
  expect route_of(forecast, "CLIENT~2/A~1")?.leaves_out_alias == true
  expect route_of(forecast, "Client Bob/A~1") is none
}

// The model's disk has folders at the top, and files in each.
data OldDisk { folders: List<model.File>, files: Map<Text, List<model.File>> }

fn short_name(file: model.File) -> Text { file.alias else file.name }

// Creates the names, and then deletes one, which may leave a gap in the numbers.
fn aged_folder(names: [model.Name], deleted: u8) -> List<model.File> {
  var files = model.create_all(model.few_numbers, model.distinct(names, 4))
  if deleted % 4 < files.size { files.remove(deleted % 4) }
  files
}

test "a verdict is the worst that any order gives on the model's disk" (
  folders: List<model.Name>,
  contents: [List<model.Name>; 4],
  deleted: [u8; 5],
) {
  var old_disk = OldDisk { folders: aged_folder(folders, deleted[4]), files: Map() }
  var paths = List<Text>(), rows = ""
  for at, folder in old_disk.folders {
    files = aged_folder(contents[at], deleted[at])
    old_disk.files[folder.name] = files
    rows.add("{folder.name},{folder.alias else ""}\n")
    paths.push("{folder.name}/other")
    for file in files {
      rows.add("{folder.name}/{file.name},{file.alias else ""}\n")
      paths.push("{folder.name}/{file.name}")
    }
  }

  rule = samples.rule_of(model.few_numbers)
  forecast = samples.forecast(paths.map(path => path[..]), rows, rule)
  for folder in old_disk.folders {
    for file in old_disk.files[folder.name] {
      route = route_of(forecast, "{short_name(folder)}/{short_name(file)}") else continue
      reached = every_arrival(old_disk, short_name(folder), short_name(file))
      right = "{folder.name}/{file.name}"
      match route.worst(forecast) {
        :right_file => expect reached.all(path => path == right)
        :nothing => expect reached.has(none) and reached.all(path => path is none or path == right)
        :wrong_file(id) =>
          expect reached.has(forecast.tree.path(id)) and forecast.tree.path(id) != right
      }

      expected = match route.expected(forecast) {
        :right_file => right
        :wrong_file(id) => forecast.tree.path(id)
        :nothing => ""
      }

      expect expected == (reached[0] else "")
    }
  }
}

fn every_copy(files: [model.File]) -> List<List<model.File>> {
  model.orders(files.map(file => file.name))
    .map(order => model.create_all(model.few_numbers, order))
}

// Returns what the path opens after each possible copy. The first keeps the order of the old disk.
fn every_arrival(old_disk: OldDisk, folder_alias: Str, file_alias: Str) -> List<Text?> {
  var folders = List<Text?>(), reached = List<Text?>()
  for copied in every_copy(old_disk.folders) {
    folders.push_unique(model.open(copied, folder_alias))
  }

  for opened in folders {
    folder = opened else {
      reached.push(none)
      continue
    }

    for copied in every_copy(old_disk.files[folder]) {
      reached.push(model.open(copied, file_alias).map(file => "{folder}/{file}"))
    }
  }

  reached
}
