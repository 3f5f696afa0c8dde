// Saves a survey's results in a folder.
import io
import ./failures { bad_request }
import ./images { Picture }
import ./input_file { InputFile }
import ./survey { Survey }
import ./tables
import ./utm { Zone }

// In the order that they're saved.
table Product     | file_name: Str {
  cells           | "cells.csv"
  left_out        | "left-out.csv"
  residents_image | "residents.png"
  residents_world | "residents.pgw"
  residents_zone  | "residents.png.aux.xml"
  roof_image      | "roof.png"
  roof_world      | "roof.pgw"
  roof_zone       | "roof.png.aux.xml"
  legend          | "legend.txt"
  totals          | "totals.txt"
}

fn Product.path(self, folder: Path) -> Path { "{folder}/{@file_name}" }

fn Product.is_saved(self, zone: Zone?) -> Bool {
  zone is not none or self is not :residents_zone | :roof_zone
}

pub fn check_input_is_kept(folder: Path, zone: Zone?, input: InputFile) {
  if Product.all.any(product => product.is_saved(zone) and input.is_at(product.path(folder))) {
    fail bad_request("the results would replace the input")
  }
}

// The totals are removed first and saved last. So if they're there, every file is from the same
// run.
pub fn save(folder: Path, survey: Survey, picture: Picture, zone: Zone?, input: InputFile) {
  io.make_folders(folder)
  _lock = io.lock("{folder}/")
  io.remove(Product.totals.path(folder))
  for product in Product.all {
    if not product.is_saved(zone) {
      remove_old(product.path(folder), input)
      continue
    }

    io.save_with(product.path(folder), write => match product {
      :cells => tables.write_cells(survey, write)
      :left_out => write(tables.left_out(survey))
      :residents_image => picture.write_png(:residents, survey, write)
      :roof_image => picture.write_png(:roof, survey, write)
      :residents_world | :roof_world => write(picture.world_file(survey.grid))
      :residents_zone | :roof_zone =>
        write(images.zone_file(zone else panic("it's only saved with a zone")))
      :legend => write(picture.legend())
      :totals => write(tables.totals(survey))
    })
  }
}

fn remove_old(path: Path, input: InputFile) {
  if io.stat(path)?.kind == :file and not input.is_at(path) { io.remove(path) }
}
