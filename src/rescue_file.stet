// Keeps a sheet that can't be saved in a new file in the working folder.
import io
import ./sheet { Sheet }

// A name counts as taken if another lead's rescue is still writing it after this long.
const time_for_name = 1s

// Disks refuse a longer name.
const max_name_bytes = 255

// Returns the file's name, which is the first of the sheet's rescue names that nothing has.
pub fn rescue(sheet: Sheet, stem: Str) -> Text {
  // Its only write is one that fails if anything has that name.
  claim never uses files except [files.read, io.save_new]

  // The file that it names is one that it wrote this sheet to.
  claim if succeeds {
    any io.save_new(path, bytes, _) returned _ {
      path == in_working_folder(result) and bytes == sheet.to_json()
    }
  }

  contents = sheet.to_json()
  var number = 0
  loop {
    number += 1
    name = rescue_name(stem, number)
    io.save_new(in_working_folder(name), contents, wait: time_for_name) catch e {
      if e.reason is :exists | :busy { continue }
      fail e
    }

    return name
  }
}

fn rescue_name(stem: Str, number: Int) -> Text {
  ending: Text = if number == 1 { ".rescue.json" } else { ".rescue-{number}.json" }
  "{stem.first_bytes(max_name_bytes - ending.size)}{ending}"
}

fn in_working_folder(name: Str) -> Path { "./{name}" }
