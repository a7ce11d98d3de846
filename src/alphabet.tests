import ./driver { Driver, has_row }
import ./export
import ./pricing { Pricing }
import ./samples { shuffled, task }
import ./sheet { Feature, Name, Sheet, Task, Terms }

// Returns whether each of these first appears after the one before it.
fn lists_in_order(text: Str, names: [Name]) -> Bool {
  places = names.filter_map(name => text.find_bytes(name))
  places.size == names.size and places.is_sorted() and Set.of(places).size == names.size
}

test "both documents list tasks in Polish alphabetical order" {
  names: List<Name> = [
    "2FA", "eFaktury", "Etap", "Etap 2", "Etapy", "Logowanie", "Łączenie kont", "Szkolenia",
    "Środowisko testowe", "Zwroty", "Źródła danych", "Żądania",
  ]
  tasks = names.map(name => task(name, 1, 2, 3))
  sheet = shuffled(Sheet.of(Terms { trials: 20 }, tasks, [], []), each(0..5))
  expect lists_in_order(export.document(sheet), names)
  expect lists_in_order(Pricing.of(sheet).offer.document(), names)
}

test "options come in that order on the screen and in the document, each with its own price" {
  tasks = [
    Task { ..task("A", 1, 1, 1), feature: "Zwroty" },
    Task { ..task("B", 2, 2, 2), feature: "Łączenie kont" },
    Task { ..task("C", 3, 3, 3), feature: "eFaktury" },
  ]
  features = tasks.filter_map(row => row.feature).map(name => Feature { name, is_on: false })
  sheet = Sheet.of(Terms {}, tasks, [], features)
  var driver = Driver.new(sheet)
  (screen, document) = (driver.press("o"), Pricing.of(sheet).offer.document())

  names: List<Name> = ["eFaktury", "Łączenie kont", "Zwroty"]
  expect lists_in_order(screen, names) and lists_in_order(document, names)
  for at, (work, price) in [("C", "4 500,00"), ("B", "3 000,00"), ("A", "1 500,00")] {
    expect has_row(screen, [names[at], price])
    expect document.contains("OPCJA: {names[at]}\n- {work}\nCena netto   {price}")
  }
}
