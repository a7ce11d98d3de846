// Keeps a sheet that can't be saved in a new file in the working folder.
import io
import ./sheet { Sheet }
import ./sheet_file { Mode }

// Disks refuse a longer name.
const max_name_bytes = 255

// Returns the file's name, which is the first of the sheet's rescue names that nothing has.
pub fn rescue(sheet: Sheet, stem: Str, mode: Mode) -> Text {
  // Its only write is one that fails if anything has that name.
  claim never uses files except [files.read, io.Folder.open_to_edit, io.Folder.save_new]

  // The file has its mode from the start.
  claim before io.Folder.save_new(mode: given) { given == mode }

  // The file that it names is one that it wrote this sheet to, in the working folder.
  claim before io.Folder.open_to_edit(path) { path == working_folder() }
  claim if succeeds {
    any io.Folder.save_new(_, name, bytes) returned _ {
      name == result and bytes == sheet.to_json()
    }
  }

  contents = sheet.to_json()
  folder = io.Folder.open_to_edit(working_folder())
  var number = 0
  loop {
    number += 1
    name = rescue_name(stem, number)
    folder.save_new(name, contents, mode) catch e {
      // A name is busy while another lead's rescue is writing it.
      if e.reason is :exists | :busy { continue }
      fail e
    }

    return name
  }
}

fn rescue_name(stem: Str, number: Int) -> Text {
  ending: Text = if number == 1 { ".rescue.json" } else { ".rescue-{number}.json" }
  "{stem.first_bytes(max_name_bytes - ending.size)}{ending}"
}

fn working_folder() -> Path { "." }
