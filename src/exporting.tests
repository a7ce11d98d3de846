// What the real main exports, and where it may go.
import file_details
import ./export
import ./keyboard {
  clear, down, enter_term, enter_terms, escape, to_list_price, to_mobile_app, to_risks, up,
}
import ./main { main_with, put_sheet, saved_confidence, saved_sheet }
import ./pricing { Pricing }
import ./samples { bank_and_courier, portal, portal_offer, with_list_price }

with main

type Alias = same_name | dotted | quote_links | sheet_links | both_link | other_case

// Returns another name for the file that new.json will have.
fn make_alias(alias: Alias) -> Text {
  match alias {
    :same_name => return "new.json"
    :dotted => return "./new.json"
    :other_case => {
      Fs.ignores_case = true
      return "NEW.json"
    }
    :quote_links => file_details.make_symlink("new.json", "offer")
    :sheet_links => file_details.make_symlink("offer", "new.json")
    :both_link => {
      file_details.make_symlink("shared.json", "offer")
      file_details.make_symlink("shared.json", "new.json")
    }
  }

  "offer"
}

test "x exports to a file that's named after the sheet, or by --quote" {
  (arguments, exported) =
    each(("sheet.json", "sheet.quote.txt"), ("sheet.json --quote offer", "offer"))
  Stdin.after(1s, "+x+q")
  expect main_with(arguments) == 0 and Fs.files[exported].contains("Confidence is 81%")
}

test "README.md's keys lead from an empty sheet to its quote" {
  add_tasks = "aDesign\t4\t5\t9\raPayments\t8\t10\t16\r"
  add_risk = "{to_risks}aLate API\t30\t50\r"
  back_to_tasks = "\t\t"
  Stdin.after(1s, "{add_tasks}{add_risk}{back_to_tasks}1{up}1xq")
  expect main_with("shop.json") == 0
  expect Fs.files["shop.quote.txt"].contains("Net price    36 840,00 zł")
}

test "o and x write the example's offer, --print-offer prints it, and the quote stays as it was" {
  put_sheet(portal())
  (arguments, exported) =
    each(("sheet.json", "sheet.offer.txt"), ("sheet.json --offer a.txt", "a.txt"))
  Stdin.after(1s, enter_terms([(:client, "Żuraw S.A."), (:valid_until, "2027-02-28")]) + "oxq")
  expect main_with(arguments) == 0 and Fs.files[exported] == portal_offer and Fs.files.size == 2

  Stdout.out.clear()
  expect main_with("sheet.json --print-offer") == 0 and Stdout.out == portal_offer
  Stdout.out.clear()
  expect main_with("sheet.json --print") == 0 and Stdout.out == export.document(portal())
  expect Log.lines.is_empty()
}

test "ticks leave the sheet's file as it was" {
  contents = bank_and_courier().to_json().replace("\n", "")
  Fs.files["sheet.json"] = copy contents.bytes
  Stdin.after(1s, "o {down} ")
  Stdin.after(2s, "q")
  expect main_with("sheet.json") == 0 and Stdout.out.contains("270 000,00")
  expect Fs.files["sheet.json"] == contents and Fs.files.size == 1
}

test "an export doesn't take a new sheet's file by any name, before or after its first save" {
  alias = make_alias(each(Alias.all))
  Stdin.after(1s, each("x+q", "+xq", "+xyq"))
  expect main_with("new.json --quote {alias}") == 0 and saved_confidence("new.json") == 81
}

test "an offer doesn't take the sheet's file by any name, before or after its first save" {
  alias = make_alias(each(Alias.all))
  Stdin.after(1s, each("ox{escape}", "+ox{escape}", "+oxy{escape}"))
  Stdin.after(2s, enter_term(:confidence, "90") + "q")
  expect main_with("new.json --offer {alias}") == 0 and saved_confidence("new.json") == 90
}

test "an offer doesn't go to the quote's file by any name, before or after the quote's export" {
  file_details.make_symlink("a.txt", "link")
  file_details.make_symlink("link", "chain")
  (arguments, quote) = each(
    ("--offer a.txt --quote ./a.txt", "a.txt"),
    ("--offer link --quote a.txt", "a.txt"),
    ("--offer a.txt --quote link", "a.txt"),
    ("--offer chain --quote a.txt", "a.txt"),
    ("--offer sheet.quote.txt", "sheet.quote.txt"),
    ("--quote sheet.offer.txt", "sheet.offer.txt"),
  )
  Stdin.after(1s, each("ox", "xox"))
  Stdin.after(2s, "y{escape}")
  Stdin.after(3s, "xnq")
  expect main_with("sheet.json {arguments}") == 0 and Stdout.out.contains("quote's")
  expect Fs.files[quote] == export.document(saved_sheet())
}

test "a list price changes just its option's prices in the offer, and nothing in the quote" {
  expected = Pricing.of(portal()).offer
    .document()
    .replace("39 700,00", "44 990,00")
    .replace(" 9 131,00", "10 347,70")
    .replace("48 831,00", "55 337,70")
  put_sheet(portal())
  Stdin.after(1s, "{to_mobile_app}{to_list_price}44 990\roxq")
  expect main_with("sheet.json") == 0 and Fs.files["sheet.offer.txt"] == expected

  Stdout.out.clear()
  expect main_with("sheet.json --print-offer") == 0 and Stdout.out == expected
  Stdout.out.clear()
  expect main_with("sheet.json --print") == 0 and Stdout.out == export.document(portal())
  expect Log.lines.is_empty()
}

test "a list price that's cleared and undone is there when the program is opened again" {
  put_sheet(with_list_price(portal(), "Mobile app", 44_990))
  new_terms = enter_terms([(:day_rate, "1 700"), (:rounding_step, "1 000")])
  Stdin.after(1s, "{new_terms}{to_mobile_app}\r{clear}Aplikacja\r{to_list_price}\ruq")
  expect main_with("sheet.json") == 0

  Stdout.out.clear()
  expect main_with("sheet.json --print-offer") == 0 and Stdout.out.contains("206 000,00 zł")
  expect Stdout.out.contains("Aplikacja\n- Phone screens\n- Store release\nCena netto   44 990,00")
}

test "a list price that's too low is saved, and stops the offer but not the quote" {
  put_sheet(portal())
  Stdin.after(1s, "{to_mobile_app}{to_list_price}30 000\roxq")
  expect main_with("sheet.json") == 0 and not Fs.files.has("sheet.offer.txt")
  expect saved_sheet() == with_list_price(portal(), "Mobile app", 30_000)

  Stdout.out.clear()
  expect main_with("sheet.json --print-offer") == 1 and Stdout.out.is_empty()
  expect Log.lines == [
    "estimate: a pick would be 9 628,00 zł short of its net price at 80% confidence. "
      + `Raise the list price of "Mobile app" (calculated: 39 700,00 zł)`,
  ]
  expect main_with("sheet.json --print") == 0 and Stdout.out == export.document(portal())
}
