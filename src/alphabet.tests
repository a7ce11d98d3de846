import random
import ./driver { Driver, has_row }
import ./export
import ./pricing { Pricing }
import ./samples { shuffled, task }
import ./sheet { Feature, Name, Risk, Sheet, Task, Terms }

// Returns whether each of these first appears after the one before it.
fn lists_in_order(text: Str, names: [Name]) -> Bool {
  places = names.filter_map(name => text.find_bytes(name))
  places.size == names.size and places.is_sorted() and Set.of(places).size == names.size
}

test "both documents list tasks in Polish alphabetical order" {
  names: List<Name> = [
    "2FA", "eFaktury", "Etap", "Etap 2", "Etapy", "Logowanie", "Łączenie kont", "Szkolenia",
    "Środowisko testowe", "Zwroty", "Źródła danych", "Żądania",
  ]
  tasks = names.map(name => task(name, 1, 2, 3))
  sheet = shuffled(Sheet.of(Terms { trials: 20 }, tasks, [], []), each(0..5))
  expect lists_in_order(export.document(sheet), names)
  expect lists_in_order(Pricing.of(sheet).offer.document(), names)
}

test "options come in that order on the screen and in the document, each with its own price" {
  tasks = [
    Task { ..task("A", 1, 1, 1), feature: "Zwroty" },
    Task { ..task("B", 2, 2, 2), feature: "Łączenie kont" },
    Task { ..task("C", 3, 3, 3), feature: "eFaktury" },
  ]
  features = tasks.filter_map(row => row.feature).map(name => Feature { name, is_on: false })
  sheet = Sheet.of(Terms {}, tasks, [], features)
  var driver = Driver.new(sheet)
  (screen, document) = (driver.press("o"), Pricing.of(sheet).offer.document())

  names: List<Name> = ["eFaktury", "Łączenie kont", "Zwroty"]
  expect lists_in_order(screen, names) and lists_in_order(document, names)
  for at, (work, price) in [("C", "4 500,00"), ("B", "3 000,00"), ("A", "1 500,00")] {
    expect has_row(screen, [names[at], price])
    expect document.contains("OPCJA: {names[at]}\n- {work}\nCena netto   {price}")
  }
}

const polish_pairs =
  "aA ąĄ bB cC ćĆ dD eE ęĘ fF gG hH iI jJ kK lL łŁ mM nN ńŃ oO óÓ pP qQ rR sS śŚ "
    + "tT uU vV wW xX yY zZ źŹ żŻ"

// These are in Unicode's order. The lowercase of İ is i, and that of the Kelvin sign is k.
const others = " -2_~Éé\u{130}\u{301}\u{212a}😀"

// Some characters, from the first to the last. Those in one list tie.
fn ranks() -> List<List<Char>> {
  others.char_list().map(char => List.filled(1, char))
    + polish_pairs.words().map(pair => pair.char_list())
}

// Spells out these ranks, with each letter in either case.
fn spelled(word: [Int], edit rng: random.Rng) -> Text {
  var text = ""
  for rank in word {
    chars = ranks()[rank]
    text.push_char(chars[rng.below(chars.size)])
  }

  text
}

// Puts these names in every list that's sorted by name, and expects them in this order.
fn check_every_list(names: [Text], order: Int) {
  var tasks = List<Task>(), risks = List<Risk>(), features = List<Feature>()
  for name in names {
    // Risks that never strike tie on their cost.
    risks.push(Risk { name: "risk {name}", chance: 0, impact: 0 })
    features.push(Feature { name: "option {name}", is_on: false })
    tasks.push(task("base {name}", 1, 1, 1, labeled("risk", names)))
    tasks.push(Task { ..task("own {name}", 1, 1, 1), feature: "option {name}" })
    tasks.push(Task { ..task("extra {name}", 1, 1, 1), feature: "option {names[0]}" })
  }

  sheet = shuffled(Sheet.of(Terms { trials: 1 }, tasks, risks, features), order)
  (quote, offer) = (export.document(sheet), Pricing.of(sheet).offer.document())
  for label in ["base", "extra", "option"] {
    expect lists_in_order(quote, labeled(label, names))
    expect lists_in_order(offer, labeled(label, names))
  }

  (tables, some(marks)) = quote.cut_text("TASKS IN THE PRICE") else panic("a quote lists its tasks")
  var driver = Driver.new(sheet, size: (160, 30))
  for text in [Text(tables), Text(marks), driver.press("")] {
    expect lists_in_order(text, labeled("risk", names))
  }

  expect lists_in_order(driver.press("o"), labeled("option", names))
}

fn labeled(label: Str, names: [Text]) -> List<Name> { names.map(name => Name("{label} {name}")) }

test "wherever names are sorted, the first character that differs decides" (seed: Int) {
  var rng = random.new(seed)
  start = List.filled_by(rng.below(3), _ => rng.below(ranks().size))
  words = List.filled_by(4, _ => start + List.filled_by(2, _ => rng.below(ranks().size)))

  // A number keeps apart any two that would count as one name.
  var names = List<Text>()
  for at, word in words.sorted() { names.push("{spelled(word, edit rng)}{at}") }
  check_every_list(names, seed)
}

test "each character comes before the next, in either case" {
  rank = each(1..ranks().size)
  for earlier in ranks()[rank - 1] {
    for later in ranks()[rank] { check_every_list(["a{earlier}z", "a{later}a"], rank) }
  }
}
